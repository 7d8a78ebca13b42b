<Policy insurer="Ash" currency="USD" effective="2027-02-01" expires="2028-02-01">
<Building id="b1" address="1 Mill Road">
<Coverage code="B">
<Limit amount="300000"/>
</Coverage>
<Coverage code="C">
<Limit amount="75000"/>
</Coverage></Building>
<Building id="b2" address="2 Mill Road">
<Coverage code="B">
<Limit amount="500000"/>
</Coverage></Building>
</Policy>
