<Policy insurer="Ash" currency="USD" effective="2027-02-01" expires="2028-02-01">
<Vehicle id="v1" vin="VAN1"/>
<Vehicle id="v2" vin="VAN2"/>
<Coverage code="MED">
<Limit amount="5000" per="person"/>
</Coverage>
<Coverage code="RENT" items="v1">
<Limit amount="60.50" per="day"/>
</Coverage>
<Endorsement form="E1">
<Remove code="TOW"/>
<Text>No racing.</Text>
</Endorsement>
</Policy>
