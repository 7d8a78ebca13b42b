<Policy insurer="Ash" currency="USD" effective="2027-02-01" expires="2028-02-01">
<Building id="b2" address="2 Mill Road"/>
<Vehicle id="v2" vin="VAN2"/>
<Coverage code="FB">
<Limit amount="500000"/>
</Coverage>
<Coverage code="FV">
<Limit amount="10000"/>
</Coverage>
</Policy>
