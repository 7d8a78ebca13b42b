<Policy insurer="Ash" currency="USD" effective="2026-02-01" expires="2027-02-01">
<Building id="b1" address="1 Mill Road"/>
<Building id="b2" address="2 Mill Road"/>
<Coverage code="BLKT">
<Limit amount="500000" applies="each"/>
</Coverage>
</Policy>
