RENEWAL COVERAGE COMPARISON
Amounts are in USD. Each change reads expiring -> quote.

                          Expiring                          Quote 1
File                      old.xml                           q1.xml
Insurer                   Ash                               Ash
Premium                   not stated                        not stated
                          for 2026-02-01 to 2027-02-01      for 2027-02-01 to 2028-02-01
                          [line 1]                          [line 1]
To check by hand          0                                 0

Quote 1: q1.xml
===============

Items added or dropped
----------------------
MISSING: Building 1 at 12-14 High St [line 27]
  Building
new: Building 1 at 1214 High St [line 27]
  Building

Changes of coverage
-------------------
NARROWER: Building, Limit per occurrence (lower limit)
  1,000,000 [line 4] -> 400,000 [line 4]
    Building 1 at 100 N.W. 5th St
  1,000,000 [line 24] -> 400,000 [line 24]
    Building 1 at 7 Barn Lane
