<Policy insurer="Ash" currency="USD" effective="2027-02-01" expires="2028-02-01">
<Coverage code="AL">
<Limit amount="100000"/>
</Coverage>
</Policy>
