<Policy insurer="Ash" currency="USD" effective="2027-02-01" expires="2028-02-01">
<Building id="mill" address="12 Mill Road"/>
<Vehicle id="v1" vin="VAN1"/>
<Vehicle id="v2" vin="VAN2">
<Coverage code="COLL">
<Limit amount="20000"/>
</Coverage>
</Vehicle>
<Coverage code="WIND">
<Limit amount="500000"/>
</Coverage>
</Policy>
