RENEWAL COVERAGE COMPARISON
Amounts are in USD. Each [source] is in its column's file.

                          Expiring                          Quote 1                           Quote 2
File                      old.xml                           q1.xml                            q2.xml
Insurer                   Ash                               Ash                               Ash
Premium                   not stated                        not stated                        not stated
                          for 2026-02-01 to 2027-02-01      for 2027-02-01 to 2028-02-01      for 2027-02-01 to 2028-02-01
                          [line 1]                          [line 1]                          [line 1]
Coverages                 1 in force                        1 added                           1 MISSING
                                                            1 same
To check by hand          0                                 0                                 0

Vehicle V1
==========
                          Expiring                          Quote 1                           Quote 2
Value                     vehicle NOT LISTED                not stated                        not stated
                                                            [line 2]                          [line 2]

Auto liability            not covered                       added                             missing, as it is now
                                                            [line 3, policy-wide]
  Limit per occurrence    -                                 1,000,000                         -
                                                            [line 4, policy-wide]

The policy as a whole
=====================
                          Expiring                          Quote 1                           Quote 2

Auto liability            covered                           same                              MISSING
                          [line 2, policy-wide]             [line 3, policy-wide]
  Limit per occurrence    1,000,000                         1,000,000                         -
                          [line 3, policy-wide]             [line 4, policy-wide]
