RENEWAL COVERAGE COMPARISON
Amounts are in USD. Each change reads expiring -> quote.

                          Expiring                          Quote 1                           Quote 2
File                      expiring.xml                      thrift.xml                        harbor.xml
Insurer                   Harbor Mutual, HM-1001            Thrift Casualty, Q-77             Harbor Mutual, HM-1002
Premium                   18,400                            14,950                            19,100
                          for 2026-02-01 to 2027-02-01      for 2027-02-01 to 2028-02-01      for 2027-02-01 to 2028-02-01
                          [line 2]                          [line 2]                          [line 2]
To check by hand          0                                 1                                 0

Quote 1: thrift.xml
===================

Changes of coverage
-------------------
MISSING: Flood
  covered [line 24, policy-wide] -> MISSING (removed) [line 31, endorsement TC 90]
    Building 1 at 4 Dock Street, Salem
NARROWER: Building, Limit per occurrence (shared more widely)
  1,200,000 [line 6] -> 1,200,000 SHARED by 2 buildings [line 8, policy-wide]
    Building 1 at 12 Mill Road, Salem
NARROWER: Flood, Limit per occurrence (lower limit)
  400,000 [line 37, endorsement HM 12] -> 250,000 for each [line 13, policy-wide]
    Building 1 at 12 Mill Road, Salem
NARROWER: Windstorm, Deductible (higher deductible)
  10,000 [line 29, policy-wide] -> 25,000 (2% of 1,250,000) [line 17, policy-wide] [value: line 5]
    Building 1 at 12 Mill Road, Salem
INCOMPARABLE: Building, Limit per occurrence (higher, but shared more widely)
  800,000 [line 11] -> 1,200,000 SHARED by 2 buildings [line 8, policy-wide]
    Building 1 at 4 Dock Street, Salem
INCOMPARABLE: Code L-950 of THRIFT CASUALTY (not in the table)
  not covered -> INCOMPARABLE [line 27, policy-wide]
    The policy as a whole
INCOMPARABLE: Windstorm, Deductible (a percentage of an unknown amount)
  10,000 [line 29, policy-wide] -> 2% of a value that isn't stated [line 17, policy-wide]
    Building 1 at 4 Dock Street, Salem
broader: Collision, Deductible (lower deductible)
  1,000 [line 17] -> 500 [line 21, policy-wide]
    Vehicle 1FTBW3XM5HKA12345, 2021 Ford Transit

Quote 2: harbor.xml
===================

Changes of coverage
-------------------
broader: General liability, Aggregate limit (higher limit)
  2,000,000 [line 33, policy-wide] -> 3,000,000 [line 33, policy-wide]
    The policy as a whole

To check by hand
================
Quote 1, line 27: The table has no row for Thrift Casualty's code L-950.
