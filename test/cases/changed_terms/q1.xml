<Policy insurer="Ash" currency="USD" effective="2027-02-01" expires="2028-02-01">
<Building id="mill" address="12 Mill Road" value="1000000"/>
<Building id="dock" address="4 Dock Street" value="400000"/>
<Building id="barn" address="7 Barn Lane" value="500000"/>
<Coverage code="WIND">
<Limit amount="400000" applies="each"/>
<Deductible percent="2" of="value"/>
</Coverage>
<Coverage code="FLOOD">
<Limit amount="100000" applies="each"/>
</Coverage>
<Coverage code="GL">
<Limit amount="1000000"/>
<Limit amount="3000000" per="aggregate"/>
</Coverage>
<Coverage code="QUAKE" items="mill barn">
<Limit amount="50000" applies="each"/>
</Coverage>
<Endorsement form="A 1">
<Remove code="FLOOD" items="dock"/>
</Endorsement>
</Policy>
