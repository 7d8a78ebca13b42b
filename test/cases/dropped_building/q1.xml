<Policy insurer="Ash" currency="USD" effective="2027-02-01" expires="2028-02-01">
<Building id="mill" address="12 Mill Road">
<Coverage code="B">
<Limit amount="1200000"/>
</Coverage>
</Building>
<Building id="dock" address="4 Dock Street"/>
<Vehicle vin="VAN1">
<Coverage code="K">
<Limit amount="38000"/>
</Coverage>
</Vehicle>
<Vehicle vin="VAN2"/>
<Coverage code="B">
<Deductible amount="5000"/>
</Coverage>
<Coverage code="K">
<Deductible amount="500"/>
</Coverage>
<Coverage code="W"/>
</Policy>
