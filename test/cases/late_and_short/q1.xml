<Policy insurer="Ash" currency="USD" effective="2027-03-01" expires="2027-09-01">
<Coverage code="G">
<Limit amount="1000000"/>
</Coverage>
</Policy>
