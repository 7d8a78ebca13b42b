<Policy insurer="Ash" currency="USD" effective="2027-02-01" expires="2028-02-01">
<Building id="mill" address="12 Mill Road" value="0"/>
<Coverage code="W">
<Limit amount="500000" applies="each"/>
<Deductible percent="5" of="value"/>
</Coverage>
</Policy>
