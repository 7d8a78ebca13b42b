<Policy insurer="Ash" currency="USD" effective="2026-02-01" expires="2027-02-01">
<Vehicle id="v1" vin="VAN1">
<Coverage code="COLL">
<Limit amount="30000"/>
<Deductible amount="1000"/>
</Coverage>
</Vehicle>
<Building id="mill" address="12 Mill Road"/>
<Vehicle id="v2" vin="VAN2">
<Coverage code="COLL">
<Limit amount="30000"/>
<Deductible amount="1000"/>
</Coverage>
</Vehicle>
<Building id="dock" address="4 Dock Street"/>
<Coverage code="FLOOD">
<Limit amount="250000" applies="each"/>
<Deductible amount="5000"/>
</Coverage>
</Policy>
