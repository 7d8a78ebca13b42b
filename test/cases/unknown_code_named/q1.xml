<Policy insurer="Ash" currency="USD" effective="2027-02-01" expires="2028-02-01">
<Building id="b1" address="1 Mill Road"/>
<Coverage code="EQ">
<Limit amount="50000"/>
<Deductible amount="5000"/>
</Coverage>
<Endorsement form="E">
<Change code="EQ" items="b1">
<Deductible amount="5000"/>
</Change>
</Endorsement>
</Policy>
