<Policy insurer="Ash" currency="USD" effective="2027-02-01" expires="2027-08-01">
<Building id="mill" address="12 Mill Road" value="1000000"/>
<Building id="dock" address="4 Dock Street" value="400000"/>
<Building id="barn" address="7 Barn Lane" value="500000"/>
<Coverage code="WIND">
<Limit amount="500000" applies="each"/>
<Deductible amount="10000"/>
</Coverage>
<Coverage code="FLOOD">
<Limit amount="250000" applies="each"/>
</Coverage>
<Coverage code="GL">
<Limit amount="1000000"/>
<Limit amount="2000000" per="aggregate"/>
</Coverage>
</Policy>
