RENEWAL COVERAGE COMPARISON
Amounts are in USD. Each change reads expiring -> quote.

                          Expiring                          Quote 1
File                      old.xml                           q1.xml
Insurer                   Ash                               Ash
Premium                   not stated                        not stated
                          for 2026-02-01 to 2027-02-01      for 2027-02-01 to 2028-02-01
                          [line 1]                          [line 1]
To check by hand          0                                 0

Total limits
============
                          Expiring                          Quote 1
Building                  800,000 (2 buildings)             800,000 (2 buildings)
                          [line 4]                          [line 4]
                          [line 11]                         [line 11]
Contents                  -                                 75,000 (1 building)
                                                            [line 7]
Flood                     100,000 (1 building)              -
                          [line 7]

Quote 1: q1.xml
===============

Changes of coverage
-------------------
MISSING: Flood
  covered [line 6] -> MISSING
    Building 1 at 1 Mill Road
NARROWER: Building, Limit per occurrence (lower limit)
  500,000 [line 4] -> 300,000 [line 4]
    Building 1 at 1 Mill Road
broader: Building, Limit per occurrence (higher limit)
  300,000 [line 11] -> 500,000 [line 11]
    Building 1 at 2 Mill Road
added: Contents
  not covered -> added [line 6]
    Building 1 at 1 Mill Road
