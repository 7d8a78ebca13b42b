<Policy insurer="Ash" currency="USD" effective="2026-02-01" expires="2027-02-01">
<Building id="mill" address="12 Mill Road"/>
<Building id="dock" address="4 Dock Street"/>
<Building id="barn" address="7 Barn Lane"/>
<Vehicle id="v1" vin="VAN1"/>
<Coverage code="WIND">
<Limit amount="500000"/>
</Coverage>
</Policy>
