<Policy insurer="Ash" currency="USD" effective="2026-02-01" expires="2027-02-01">
<Building id="mill" address="12 Mill Road">
<Coverage code="B">
<Limit amount="500000"/>
</Coverage>
</Building>
<Building id="dock" address="4 Dock Street">
<Coverage code="B">
<Limit amount="500000"/>
</Coverage>
</Building>
</Policy>
