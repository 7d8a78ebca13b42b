<Policy insurer="Ash" currency="USD" effective="2026-02-01" expires="2027-02-01">
<Building id="mill" address="12 Mill Road" value="1200000"/>
<Coverage code="W">
<Limit amount="500000" applies="each"/>
<Deductible amount="10000"/>
</Coverage>
</Policy>
