<Policy insurer="Ash" currency="USD" effective="2027-02-01" expires="2028-02-01">
<Building id="mill" address="12 Mill Road"/>
<Building id="dock" address="4 Dock Street"/>
<Coverage code="F">
<Limit amount="200000" applies="each"/>
</Coverage>
<Endorsement form="E1">
<Change code="F" items="dock">
<Limit amount="100000"/>
</Change>
</Endorsement>
<Endorsement form="E2">
<Change code="F">
<Limit amount="250000" applies="each"/>
</Change>
</Endorsement>
</Policy>
