<Policy insurer="Ash" currency="USD" effective="2026-02-01" expires="2027-02-01">
<Building id="mill" address="12 Mill Road">
<Coverage code="BLDG">
<Limit amount="900000"/>
</Coverage>
</Building>
<Building id="dock" address="4 Dock Street">
<Coverage code="BLDG">
<Limit amount="400000"/>
</Coverage>
</Building>
<Coverage code="BLDG">
<Deductible amount="5000"/>
</Coverage>
<Coverage code="WIND">
<Limit amount="500000" applies="each"/>
</Coverage>
<Coverage code="GL">
<Limit amount="1000000"/>
</Coverage>
</Policy>
