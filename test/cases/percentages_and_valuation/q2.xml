<Policy insurer="Elm" currency="USD" effective="2027-02-01" expires="2028-02-01">
<Building id="b1" address="1 Mill Road" value="900000">
<Coverage code="P1">
<Limit amount="800000"/>
<Deductible percent="1" of="limit"/>
<Valuation>replacement cost</Valuation>
</Coverage>
<Coverage code="P7">
<Limit amount="400000"/>
<Deductible percent="2" of="loss"/>
</Coverage>
</Building>
</Policy>
