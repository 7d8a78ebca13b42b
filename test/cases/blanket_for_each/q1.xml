<Policy insurer="Ash" currency="USD" effective="2027-02-01" expires="2028-02-01">
<Building id="b1" address="1 Mill Road">
<Coverage code="BLDG">
<Limit amount="500000"/>
</Coverage>
<Coverage code="BPP">
<Limit amount="500000"/>
</Coverage>
</Building>
<Building id="b2" address="2 Mill Road">
<Coverage code="BLDG">
<Limit amount="500000"/>
</Coverage>
</Building>
<Coverage code="BLKT">
<Limit amount="500000" applies="each"/>
</Coverage>
</Policy>
