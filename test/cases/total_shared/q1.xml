<Policy insurer="Ash" currency="USD" effective="2027-02-01" expires="2028-02-01">
<Building id="mill" address="12 Mill Road"/>
<Building id="dock" address="4 Dock Street"/>
<Vehicle vin="VAN1"/>
<Coverage code="FLOOD">
<Limit amount="300000"/>
</Coverage>
</Policy>
