RENEWAL COVERAGE COMPARISON
Amounts are in USD. Each change reads expiring -> quote.

                          Expiring                          Quote 1
File                      old.xml                           q1.xml
Insurer                   Ash                               Ash
Premium                   not stated                        not stated
                          for 2026-02-01 to 2027-02-01      for 2027-02-01 to 2028-02-01
                          [line 1]                          [line 1]
To check by hand          0                                 0

Quote 1: q1.xml
===============

Items added or dropped
----------------------
MISSING: Vehicle VAN1 [line 12]
  Auto liability
new: Building 1 at 9 High Street [line 8]
  Building; Earthquake; Windstorm
new: Vehicle VAN4 [line 11]
  Auto liability

Changes of coverage
-------------------
MISSING: Earthquake
  covered [line 19, policy-wide] -> MISSING (removed) [line 26, endorsement A 2]
    Building 1 at 4 Dock Street
NARROWER: Building, Limit per occurrence (shared more widely)
  400,000 [line 9] -> 400,000 SHARED by 2 buildings [line 13]
    Building 1 at 4 Dock Street
INCOMPARABLE: Auto liability, Limit per occurrence (lower, and shared with different items)
  1,000,000 SHARED by 3 vehicles [line 23, policy-wide] -> 500,000 SHARED by 3 vehicles [line 23, policy-wide]
    all 2 vehicles in both policies
INCOMPARABLE: Earthquake, Limit per occurrence (shared with different items)
  100,000 SHARED by 2 buildings [line 20, policy-wide] -> 100,000 SHARED by 2 buildings [line 20, policy-wide]
    Building 1 at 12 Mill Road
INCOMPARABLE: Windstorm, Coinsurance (the wording differs)
  percent="80" (stated once for 2 buildings) [line 17, policy-wide] -> percent="90" (stated once for 3 buildings) [line 17, policy-wide]
    all 2 buildings in both policies

Shared differently because of those items
-----------------------------------------
NARROWER: Windstorm, Limit per occurrence (shared more widely)
  500,000 SHARED by 2 buildings [line 16, policy-wide] -> 500,000 SHARED by 3 buildings [line 16, policy-wide]
    all 2 buildings in both policies
