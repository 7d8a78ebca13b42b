<Policy insurer="Ash" currency="USD" effective="2026-02-01" expires="2027-02-01">
<Building id="mill" address="12 Mill Road"/>
<Building id="dock" address="4 Dock Street"/>
<Vehicle vin="VAN1"/>
<Coverage code="FLOOD">
<Limit amount="250000" applies="each"/>
</Coverage>
</Policy>
