RENEWAL COVERAGE COMPARISON
Amounts are in USD. Each change reads expiring -> quote.

                          Expiring                          Quote 1
File                      old.xml                           q1.xml
Insurer                   Ash                               Ash
Premium                   not stated                        not stated
                          for 2026-02-01 to 2027-02-01      for 2027-02-01 to 2028-02-01
                          [line 1]                          [line 1]
To check by hand          0                                 0

Quote 1: q1.xml
===============

Items added or dropped
----------------------
MISSING: Vehicle VAN1 [line 3]
  Auto liability; Flood
new: Vehicle VAN2 [line 3]
  Flood

Changes of coverage
-------------------
None.
