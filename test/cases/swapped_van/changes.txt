RENEWAL COVERAGE COMPARISON
Amounts are in USD. Each change reads expiring -> quote.

                          Expiring                          Quote 1
File                      old.xml                           q1.xml
Insurer                   Ash                               Ash
Premium                   not stated                        not stated
                          for 2026-02-01 to 2027-02-01      for 2027-02-01 to 2028-02-01
                          [line 1]                          [line 1]
To check by hand          0                                 0

Quote 1: q1.xml
===============

Items added or dropped
----------------------
MISSING: Vehicle VAN1, 2019 Ford Transit [line 4]
  Auto liability; Collision
new: Vehicle VAN4 [line 2]
  Auto liability; Collision
new: Building 1 at 9 High Street [line 5]
  Building; Windstorm

Changes of coverage
-------------------
None.

Shared differently because of those items
-----------------------------------------
NARROWER: Building, Limit per occurrence (shared more widely)
  2,000,000 SHARED by 2 buildings [line 8, policy-wide] -> 2,000,000 SHARED by 3 buildings [line 9, policy-wide]
    all 2 buildings in both policies
INCOMPARABLE: Auto liability, Limit per occurrence (shared with different items)
  1,000,000 SHARED by 3 vehicles [line 15, policy-wide] -> 1,000,000 SHARED by 3 vehicles [line 16, policy-wide]
    all 2 vehicles in both policies
INCOMPARABLE: Building, Coinsurance (shared with different items)
  percent="80" (stated once for 2 buildings) [line 9, policy-wide] -> percent="80" (stated once for 3 buildings) [line 10, policy-wide]
    all 2 buildings in both policies
