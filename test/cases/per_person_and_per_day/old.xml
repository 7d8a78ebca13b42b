<Policy insurer="Ash" currency="USD" effective="2026-02-01" expires="2027-02-01">
<Vehicle id="v1" vin="VAN1"/>
<Vehicle id="v2" vin="VAN2"/>
<Coverage code="MED">
<Limit amount="5000" per="person" applies="each"/>
</Coverage>
<Coverage code="RENT" items="v1">
<Limit amount="50" per="day"/>
</Coverage>
</Policy>
