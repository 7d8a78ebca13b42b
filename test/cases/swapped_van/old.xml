<Policy insurer="Ash" currency="USD" effective="2026-02-01" expires="2027-02-01">
<Building id="mill" address="12 Mill Road"/>
<Building id="dock" address="4 Dock Street"/>
<Vehicle id="v1" vin="VAN1" description="2019 Ford Transit"/>
<Vehicle id="v2" vin="VAN2"/>
<Vehicle id="v3" vin="VAN3"/>
<Coverage code="BLDG">
<Limit amount="2000000"/>
<Coinsurance percent="80"/>
</Coverage>
<Coverage code="WIND">
<Limit amount="500000" applies="each"/>
</Coverage>
<Coverage code="AUTO">
<Limit amount="1000000"/>
</Coverage>
<Coverage code="COLL">
<Limit amount="30000" applies="each"/>
</Coverage>
</Policy>
