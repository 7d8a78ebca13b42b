RENEWAL COVERAGE COMPARISON
Amounts are in USD. Each change reads expiring -> quote.

                          Expiring                          Quote 1
File                      old.xml                           q1.xml
Insurer                   Ash                               Ash
Premium                   not stated                        not stated
                          for 2026-02-01 to 2027-02-01      for 2027-02-01 to 2028-02-01
                          [line 1]                          [line 1]
To check by hand          0                                 0

Quote 1: q1.xml
===============

Changes of coverage
-------------------
NARROWER: Collision, Deductible (higher deductible)
  1,000 [line 5] -> 2,500 [line 5]
    Vehicle VAN1
  1,000 [line 12] -> 2,500 [line 12]
    Vehicle VAN2
NARROWER: Flood, Limit per occurrence (lower limit)
  250,000 for each [line 17, policy-wide] -> 100,000 for each [line 17, policy-wide]
    Vehicle VAN1
    all 2 buildings in both policies
broader: Flood, Deductible (lower deductible)
  5,000 [line 18, policy-wide] -> 1,000 [line 18, policy-wide]
    all 2 vehicles in both policies
    all 2 buildings in both policies
