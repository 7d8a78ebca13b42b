<Policy insurer="Ash" currency="USD" effective="2026-02-01" expires="2027-02-01">
<Building id="b1" address="1 Mill Road" value="900000">
<Coverage code="BLDG">
<Limit amount="800000"/>
<Deductible amount="8000"/>
<Valuation>replacement cost</Valuation>
</Coverage>
<Coverage code="WIND">
<Limit amount="400000"/>
<Deductible percent="2" of="value" minimum="20000"/>
</Coverage>
</Building>
</Policy>
