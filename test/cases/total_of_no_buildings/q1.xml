<Policy insurer="Ash" currency="USD" effective="2027-02-01" expires="2028-02-01">
<Vehicle vin="VAN1">
<Coverage code="K">
<Limit amount="25000"/>
</Coverage></Vehicle>
</Policy>
