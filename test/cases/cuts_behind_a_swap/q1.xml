<Policy insurer="Ash" currency="USD" effective="2027-02-01" expires="2028-02-01">
<Building id="mill" address="12 Mill Road">
<Coverage code="BLDG">
<Limit amount="900000"/>
</Coverage>
</Building>
<Building id="dock" address="4 Dock Street"/>
<Building id="shop" address="9 High Street"/>
<Vehicle id="v2" vin="VAN2"/>
<Vehicle id="v3" vin="VAN3"/>
<Vehicle id="v4" vin="VAN4"/>
<Coverage code="BLDG" items="dock shop">
<Limit amount="400000"/>
</Coverage>
<Coverage code="WIND">
<Limit amount="500000"/>
<Coinsurance percent="90"/>
</Coverage>
<Coverage code="QUAKE">
<Limit amount="100000"/>
</Coverage>
<Coverage code="AUTO">
<Limit amount="500000"/>
</Coverage>
<Endorsement form="A 2">
<Remove code="QUAKE" items="dock"/>
</Endorsement>
</Policy>
