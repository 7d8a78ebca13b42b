<Policy insurer="Ash" currency="USD" effective="2027-02-01" expires="2028-02-01">
<Building id="b1" address="1 Mill Road"/>
<Building id="b2" address="2 Mill Road"/>
<Coverage code="BLDG">
<Limit amount="2500000"/>
</Coverage>
</Policy>
