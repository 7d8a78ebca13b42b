<Policy insurer="Ash" currency="USD" effective="2027-02-01" expires="2028-02-01">
<Building id="b0" address="100 NW 5th St">
<Coverage code="BLDG">
<Limit amount="400000"/>
</Coverage>
</Building>
<Building id="b1" address="12A Mill Road">
<Coverage code="BLDG">
<Limit amount="1000000"/>
</Coverage>
</Building>
<Building id="b2" address="20–22 Dock St">
<Coverage code="BLDG">
<Limit amount="1000000"/>
</Coverage>
</Building>
<Building id="b3" address="3 O’Neil St">
<Coverage code="BLDG">
<Limit amount="1000000"/>
</Coverage>
</Building>
<Building id="b4" address="7 Barn Lane" number="">
<Coverage code="BLDG">
<Limit amount="400000"/>
</Coverage>
</Building>
<Building id="b5" address="1214 High St">
<Coverage code="BLDG">
<Limit amount="1000000"/>
</Coverage>
</Building>
</Policy>
