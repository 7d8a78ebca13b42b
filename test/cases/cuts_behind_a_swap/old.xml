<Policy insurer="Ash" currency="USD" effective="2026-02-01" expires="2027-02-01">
<Building id="mill" address="12 Mill Road">
<Coverage code="BLDG">
<Limit amount="900000"/>
</Coverage>
</Building>
<Building id="dock" address="4 Dock Street">
<Coverage code="BLDG">
<Limit amount="400000"/>
</Coverage>
</Building>
<Vehicle id="v1" vin="VAN1"/>
<Vehicle id="v2" vin="VAN2"/>
<Vehicle id="v3" vin="VAN3"/>
<Coverage code="WIND">
<Limit amount="500000"/>
<Coinsurance percent="80"/>
</Coverage>
<Coverage code="QUAKE">
<Limit amount="100000"/>
</Coverage>
<Coverage code="AUTO">
<Limit amount="1000000"/>
</Coverage>
</Policy>
