<Policy insurer="Ash" currency="USD" effective="2026-02-01" expires="2027-02-01">
<Vehicle vin="V1"/>
<Coverage code="AL">
<Limit amount="1000000"/>
</Coverage>
</Policy>
