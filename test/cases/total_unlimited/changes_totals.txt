RENEWAL COVERAGE COMPARISON
Amounts are in USD. Each change reads expiring -> quote.

                          Expiring                          Quote 1
File                      old.xml                           q1.xml
Insurer                   Ash                               Ash
Premium                   not stated                        not stated
                          for 2026-02-01 to 2027-02-01      for 2027-02-01 to 2028-02-01
                          [line 1]                          [line 1]
To check by hand          0                                 0

Total limits
============
                          Expiring                          Quote 1
Business income           300,000 (2 buildings)             unlimited (2 buildings)
                          [line 4]                          [line 4]
                          [line 11]                         [line 11]
Contents                  unlimited (1 building)            60,000 (1 building)
                          [line 7]                          [line 7]

Quote 1: q1.xml
===============

Changes of coverage
-------------------
NARROWER: Contents, Limit per occurrence (lower limit)
  unlimited [line 7] -> 60,000 [line 7]
    Building 1 at 1 Mill Road
broader: Business income, Limit per occurrence (higher limit)
  200,000 [line 4] -> unlimited [line 4]
    Building 1 at 1 Mill Road
