<Policy insurer="Ash" currency="USD" effective="2027-02-01" expires="2028-02-01">
<Building id="b1" address="1 Mill Road"/>
<Coverage code="BLKT">
<Limit amount="800000"/>
</Coverage>
</Policy>
