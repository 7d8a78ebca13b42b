<Policy insurer="Elm" currency="USD" effective="2027-02-01" expires="2028-02-01">
<Building id="b1" address="1 Mill Road"/>
<Vehicle id="v1" vin="VAN1"/>
<Coverage code="EQ">
<Limit amount="500000" applies="each"/>
</Coverage>
</Policy>
