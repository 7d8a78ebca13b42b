<Policy insurer="Ash" currency="USD" effective="2027-02-01" expires="2028-02-01">
<Building id="mill" address="12 Mill Road">
<Coverage code="B">
<Limit amount="500000"/>
</Coverage>
</Building>
<Building id="dock" address="4 Dock Street">
<Coverage code="B">
<Limit amount="500000"/>
</Coverage>
</Building>
<Coverage code="B">
<Limit amount="600000"/>
</Coverage>
</Policy>
