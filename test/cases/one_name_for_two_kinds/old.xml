<Policy insurer="Ash" currency="USD" effective="2026-02-01" expires="2027-02-01">
<Building id="b1" address="1 Mill Road"/>
<Vehicle id="v1" vin="VAN1"/>
<Coverage code="FB">
<Limit amount="500000"/>
</Coverage>
<Coverage code="FV">
<Limit amount="40000"/>
</Coverage>
<Coverage code="AL">
<Limit amount="1000000"/>
</Coverage>
</Policy>
