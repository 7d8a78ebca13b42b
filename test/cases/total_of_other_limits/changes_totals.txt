RENEWAL COVERAGE COMPARISON
Amounts are in USD. Each change reads expiring -> quote.

                          Expiring                          Quote 1
File                      old.xml                           q1.xml
Insurer                   Ash                               Ash
Premium                   not stated                        not stated
                          for 2026-02-01 to 2027-02-01      for 2027-02-01 to 2028-02-01
                          [line 1]                          [line 1]
To check by hand          0                                 0

Total limits
============
                          Expiring                          Quote 1
Flood                     100,000 (1 building)              0 (1 building)
                          [line 4]                          [line 4]
                                                            100,000 less

Quote 1: q1.xml
===============

Changes of coverage
-------------------
NARROWER: Flood, Limit per occurrence (lower limit)
  100,000 [line 4] -> 0 [line 4]
    Building 1 at 1 Mill Road
