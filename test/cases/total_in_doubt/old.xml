<Policy insurer="Ash" currency="USD" effective="2026-02-01" expires="2027-02-01">
<Building id="b1" address="1 Mill Road">
<Coverage code="BLDG">
<Limit amount="1000000"/>
</Coverage>
</Building>
<Building id="b2" address="2 Mill Road">
<Coverage code="BLDG">
<Limit amount="1000000"/>
</Coverage>
</Building>
</Policy>
