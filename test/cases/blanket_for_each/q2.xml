<Policy insurer="Ash" currency="USD" effective="2027-02-01" expires="2028-02-01">
<Building id="b3" address="3 Mill Road"/>
<Coverage code="BLKT">
<Limit amount="250000" applies="each"/>
</Coverage>
</Policy>
