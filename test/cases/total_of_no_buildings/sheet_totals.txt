RENEWAL COVERAGE COMPARISON
Amounts are in USD. Each [source] is in its column's file.

                          Expiring                          Quote 1
File                      old.xml                           q1.xml
Insurer                   Ash                               Ash
Premium                   not stated                        not stated
                          for 2026-02-01 to 2027-02-01      for 2027-02-01 to 2028-02-01
                          [line 1]                          [line 1]
Coverages                 1 in force                        1 NARROWER
To check by hand          0                                 0

Total limits
============
None.

Vehicle VAN1
============
                          Expiring                          Quote 1
Value                     not stated                        not stated
                          [line 2]                          [line 2]

Collision                 covered                           NARROWER
                          [line 3]                          [line 3]
  Limit per occurrence    30,000                            25,000
                          [line 4]                          [line 4]
                                                            NARROWER: lower limit
