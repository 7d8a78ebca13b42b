<Policy insurer="Ash" currency="USD" effective="2026-02-01" expires="2027-02-01">
<Building id="b0" address="100 N.W. 5th St">
<Coverage code="BLDG">
<Limit amount="1000000"/>
</Coverage>
</Building>
<Building id="b1" address="12-A Mill Rd">
<Coverage code="BLDG">
<Limit amount="1000000"/>
</Coverage>
</Building>
<Building id="b2" address="20-22 Dock St">
<Coverage code="BLDG">
<Limit amount="1000000"/>
</Coverage>
</Building>
<Building id="b3" address="3 O'Neil St">
<Coverage code="BLDG">
<Limit amount="1000000"/>
</Coverage>
</Building>
<Building id="b4" address="7 Barn Lane">
<Coverage code="BLDG">
<Limit amount="1000000"/>
</Coverage>
</Building>
<Building id="b5" address="12-14 High St">
<Coverage code="BLDG">
<Limit amount="1000000"/>
</Coverage>
</Building>
</Policy>
