<Policy insurer="Ash" currency="USD" effective="2026-02-01" expires="2027-02-01">
<Coverage code="G">
<Limit amount="1000000"/>
</Coverage>
<Endorsement form="E1" effective="2026-07-01">
<Change code="G"/>
</Endorsement>
</Policy>
