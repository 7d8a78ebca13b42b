<Policy insurer="Ash" currency="USD" effective="2026-02-01" expires="2027-02-01">
<Building id="mill" address="12 Mill Road"/>
<Coverage code="WIND">
<Limit amount="500000"/>
<Deductible amount="10000"/>
</Coverage>
</Policy>
