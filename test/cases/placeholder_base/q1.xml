<Policy insurer="Ash" currency="USD" effective="2027-02-01" expires="2028-02-01">
<Building id="mill" address="12 Mill Road"/>
<Coverage code="WIND">
<Limit amount="500000"/>
<Deductible percent="5" of="0"/>
</Coverage>
</Policy>
