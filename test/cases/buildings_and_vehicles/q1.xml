<Policy insurer="Ash" currency="USD" effective="2027-02-01" expires="2028-02-01">
<Vehicle id="v1" vin="VAN1">
<Coverage code="COLL">
<Limit amount="30000"/>
<Deductible amount="2500"/>
</Coverage>
</Vehicle>
<Building id="mill" address="12 Mill Road"/>
<Vehicle id="v2" vin="VAN2">
<Coverage code="COLL">
<Limit amount="30000"/>
<Deductible amount="2500"/>
</Coverage>
</Vehicle>
<Building id="dock" address="4 Dock Street"/>
<Coverage code="FLOOD">
<Limit amount="100000" applies="each"/>
<Deductible amount="1000"/>
</Coverage>
<Endorsement form="A 5">
<Change code="FLOOD" items="v2">
<Limit amount="250000"/>
</Change>
</Endorsement>
</Policy>
