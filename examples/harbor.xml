<?xml version="1.0" encoding="UTF-8"?>
<Policy insurer="Harbor Mutual" number="HM-1002" currency="USD" premium="19100"
        effective="2027-02-01" expires="2028-02-01">
  <Building id="mill" address="12 Mill Road, Salem" value="1200000">
    <Coverage code="BLDG">
      <Limit amount="1200000"/>
    </Coverage>
  </Building>
  <Building id="dock" address="4 Dock Street, Salem" value="800000">
    <Coverage code="BLDG">
      <Limit amount="800000"/>
    </Coverage>
  </Building>
  <Vehicle vin="1FTBW3XM5HKA12345" description="2021 Ford Transit" value="38000">
    <Coverage code="COLL">
      <Limit amount="38000"/>
      <Deductible amount="1000"/>
    </Coverage>
  </Vehicle>
  <Coverage code="BLDG">
    <Deductible amount="5000"/>
    <Valuation>replacement cost</Valuation>
  </Coverage>
  <Coverage code="FLOOD">
    <Limit amount="250000" applies="each"/>
  </Coverage>
  <Coverage code="WIND">
    <Limit amount="500000" applies="each"/>
    <Deductible amount="10000"/>
  </Coverage>
  <Coverage code="GL">
    <Limit amount="1000000"/>
    <Limit amount="3000000" per="aggregate"/>
  </Coverage>
  <Endorsement form="HM 12">
    <Change code="FLOOD" items="mill">
      <Limit amount="400000"/>
    </Change>
  </Endorsement>
</Policy>
