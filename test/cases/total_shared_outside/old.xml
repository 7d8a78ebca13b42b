<Policy insurer="Ash" currency="USD" effective="2026-02-01" expires="2027-02-01">
<Building id="b1" address="1 Mill Road">
<Coverage code="BLDG">
<Limit amount="1000000"/>
</Coverage>
<Coverage code="BPP">
<Limit amount="500000"/>
</Coverage>
</Building>
</Policy>
