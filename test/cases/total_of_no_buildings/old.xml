<Policy insurer="Ash" currency="USD" effective="2026-02-01" expires="2027-02-01">
<Vehicle vin="VAN1">
<Coverage code="K">
<Limit amount="30000"/>
</Coverage></Vehicle>
</Policy>
