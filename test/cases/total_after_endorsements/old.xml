<Policy insurer="Ash" currency="USD" effective="2026-02-01" expires="2027-02-01">
<Building id="b1" address="1 Mill Road"/>
<Building id="b2" address="2 Mill Road"/>
<Building id="b3" address="3 Mill Road">
<Coverage code="F">
<Limit amount="50000"/>
</Coverage></Building>
<Building id="b4" address="4 Mill Road"/>
<Coverage code="F">
<Limit amount="250000" applies="each"/>
</Coverage>
<Endorsement form="E1" effective="2026-06-01">
<Change code="F" items="b1">
<Limit amount="400000"/>
</Change></Endorsement>
</Policy>
