<Policy insurer="Ash" currency="USD" effective="2026-02-01" expires="2027-02-01">
<Building id="mill" address="12 Mill Road">
<Coverage code="B">
<Limit amount="1200000"/>
</Coverage>
</Building>
<Building id="dock" address="4 Dock Street">
<Coverage code="B">
<Limit amount="800000"/>
</Coverage>
</Building>
<Vehicle vin="VAN1">
<Coverage code="K">
<Limit amount="38000"/>
</Coverage>
</Vehicle>
<Vehicle vin="VAN2">
<Coverage code="K">
<Limit amount="30000"/>
</Coverage>
</Vehicle>
<Coverage code="B">
<Deductible amount="5000"/>
</Coverage>
<Coverage code="K">
<Deductible amount="500"/>
</Coverage>
<Coverage code="W" items="mill">
<Limit amount="500000" applies="each"/>
</Coverage>
</Policy>
