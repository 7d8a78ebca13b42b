<Policy insurer="Ash" currency="USD" effective="2026-02-01" expires="2027-02-01">
<Building id="b1" address="1 Mill Road">
<Coverage code="BI">
<Limit amount="200000"/>
</Coverage>
<Coverage code="C">
<Limit amount="unlimited"/>
</Coverage></Building>
<Building id="b2" address="2 Mill Road">
<Coverage code="BI">
<Limit amount="100000"/>
</Coverage></Building>
</Policy>
