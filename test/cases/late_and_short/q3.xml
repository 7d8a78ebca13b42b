<Policy insurer="Ash" currency="USD" effective="2027-02-01" expires="2028-01-28">
<Coverage code="G">
<Limit amount="1000000"/>
</Coverage>
</Policy>
