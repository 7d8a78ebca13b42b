<Policy insurer="Ash" currency="USD" effective="2027-02-01" expires="2028-02-01">
<Building id="mill" address="12 Mill Road">
<Coverage code="BLDG">
<Limit amount="900000"/>
</Coverage>
</Building>
<Building id="dock" address="4 Dock Street"/>
<Coverage code="BLDG">
<Deductible amount="5000"/>
</Coverage>
<Coverage code="WIND">
<Limit amount="500000" applies="each"/>
</Coverage>
<Coverage code="GL">
<Limit amount="1000000"/>
<Deductible amount="2500"/>
</Coverage>
<Coverage code="X9">
<Limit amount="25000"/>
</Coverage>
<Endorsement form="A 3">
<Change code="WIND" items="mill"/>
</Endorsement>
<Endorsement form="A 4" effective="2027-06-01">
<Remove code="WIND"/>
</Endorsement>
</Policy>
