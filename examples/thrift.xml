<?xml version="1.0" encoding="UTF-8"?>
<Policy insurer="Thrift Casualty" number="Q-77" currency="USD" premium="14950"
        effective="2027-02-01" expires="2028-02-01">
  <Building id="1" address="4 DOCK ST SALEM"/>
  <Building id="2" address="12 MILL RD SALEM" value="1250000"/>
  <Vehicle vin="1FTBW3XM5HKA12345"/>
  <Coverage code="P-100">
    <Limit amount="1200000" applies="shared"/>
    <Deductible amount="5000"/>
    <Valuation>replacement cost</Valuation>
  </Coverage>
  <Coverage code="P-210">
    <Limit amount="250000" applies="each"/>
  </Coverage>
  <Coverage code="P-220">
    <Limit amount="500000" applies="each"/>
    <Deductible percent="2" of="value"/>
  </Coverage>
  <Coverage code="A-300">
    <Limit amount="38000"/>
    <Deductible amount="500"/>
  </Coverage>
  <Coverage code="L-400">
    <Limit amount="1000000"/>
    <Limit amount="2000000" per="aggregate"/>
  </Coverage>
  <Coverage code="L-950">
    <Limit amount="25000"/>
  </Coverage>
  <Endorsement form="TC 90">
    <Remove code="P-210" items="1"/>
  </Endorsement>
</Policy>
