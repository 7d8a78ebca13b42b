<Policy insurer="Ash" currency="USD" effective="2027-02-01" expires="2028-02-01">
<Building id="dock" address="4 Dock Street"/>
<Coverage code="F">
<Limit amount="250000" applies="each"/>
</Coverage>
<Endorsement form="E1">
<Remove code="F" items="dock"/>
</Endorsement>
<Endorsement form="E2">
<Add code="F">
<Limit amount="250000" applies="each"/>
</Add>
</Endorsement>
</Policy>
