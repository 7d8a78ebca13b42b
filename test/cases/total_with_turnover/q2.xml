<Policy insurer="Ash" currency="USD" effective="2027-02-01" expires="2028-02-01">
<Coverage code="W">
<Limit amount="100000" applies="each"/>
</Coverage>
<Building id="b1" address="1 Mill Road">
<Coverage code="B">
<Limit amount="400000.25"/>
</Coverage></Building>
</Policy>
