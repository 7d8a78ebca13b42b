RENEWAL COVERAGE COMPARISON
Amounts are in USD. Each change reads expiring -> quote.

                          Expiring                          Quote 1                           Quote 2
File                      old.xml                           q1.xml                            q2.xml
Insurer                   Ash                               Ash                               Ash
Premium                   not stated                        not stated                        not stated
                          for 2026-02-01 to 2027-02-01      for 2027-02-01 to 2028-02-01      for 2027-02-01 to 2028-02-01
                          [line 1]                          [line 1]                          [line 1]
To check by hand          0                                 0                                 0

Quote 1: q1.xml
===============

Items added or dropped
----------------------
MISSING: Building 1 at 7 Barn Lane [line 4]
  Windstorm
MISSING: Vehicle VAN1 [line 5]
  no coverage

Changes of coverage
-------------------
None.

Shared differently because of those items
-----------------------------------------
broader: Windstorm, Limit per occurrence (shared less widely)
  500,000 SHARED by 3 buildings [line 7, policy-wide] -> 500,000 SHARED by 2 buildings [line 5, policy-wide]
    all 2 buildings in both policies

Quote 2: q2.xml
===============

Items added or dropped
----------------------
MISSING: Building 1 at 4 Dock Street [line 3]
  Windstorm
MISSING: Building 1 at 7 Barn Lane [line 4]
  Windstorm
new: Vehicle VAN2 [line 4]
  Collision

Changes of coverage
-------------------
broader: Windstorm, Limit per occurrence (shared less widely)
  500,000 SHARED by 3 buildings [line 7, policy-wide] -> 500,000 [line 10, policy-wide]
    Building 1 at 12 Mill Road
