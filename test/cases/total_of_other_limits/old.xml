<Policy insurer="Ash" currency="USD" effective="2026-02-01" expires="2027-02-01">
<Building id="b1" address="1 Mill Road">
<Coverage code="F">
<Limit amount="100000"/>
<Limit amount="300000" per="aggregate"/>
</Coverage></Building>
<Building id="b2" address="2 Mill Road">
<Coverage code="F">
<Limit amount="90000" per="aggregate"/>
</Coverage>
<Coverage code="BI">
<Limit amount="500" per="day"/>
</Coverage></Building>
<Vehicle vin="VAN1">
<Coverage code="F">
<Limit amount="30000"/>
</Coverage></Vehicle>
<Coverage code="G">
<Limit amount="1000000"/>
</Coverage>
</Policy>
