<Policy insurer="Ash" currency="USD" effective="2027-02-01" expires="2028-02-01">
<Vehicle id="v4" vin="VAN4"/>
<Vehicle id="v3" vin="VAN3"/>
<Vehicle id="v2" vin="VAN2"/>
<Building id="shop" address="9 High Street"/>
<Building id="dock" address="4 Dock Street"/>
<Building id="mill" address="12 Mill Road"/>
<Coverage code="BLDG">
<Limit amount="2000000"/>
<Coinsurance percent="80"/>
</Coverage>
<Coverage code="WIND">
<Limit amount="500000" applies="each"/>
</Coverage>
<Coverage code="AUTO">
<Limit amount="1000000"/>
</Coverage>
<Coverage code="COLL">
<Limit amount="30000" applies="each"/>
</Coverage>
</Policy>
