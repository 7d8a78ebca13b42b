<Policy insurer="Ash" currency="USD" effective="2027-02-01" expires="2028-02-01">
<Vehicle vin="V1">
<Coverage code="AL">
<Limit amount="1000000"/>
</Coverage>
</Vehicle>
</Policy>
