RENEWAL COVERAGE COMPARISON
Amounts are in USD. Each [source] is in its column's file.

                          Expiring                          Quote 1
File                      old.xml                           q1.xml
Insurer                   Ash                               Ash
Premium                   not stated                        not stated
                          for 2026-02-01 to 2027-02-01      for 2027-02-01 to 2028-02-01
                          [line 1]                          [line 1]
Coverages                 5 in force                        1 MISSING
                                                            2 INCOMPARABLE
                                                            1 added
                                                            2 same
To check by hand          0                                 0

Building 1 at 12 Mill Road
==========================
                          Expiring                          Quote 1
Value                     not stated                        not stated
                          [line 2]                          [line 2]

Building                  covered                           same
                          [line 22, policy-wide]            [line 14, policy-wide]
  Limit per occurrence    1,200,000                         1,200,000
                          [line 4]                          [line 4]
  Deductible              5,000                             5,000
                          [line 23, policy-wide]            [line 15, policy-wide]

Windstorm                 covered                           INCOMPARABLE
                          [line 28]                         [line 20, policy-wide]
  Limit per occurrence    500,000 for each                  not stated
                          [line 29]                         INCOMPARABLE: not stated in both

Building 1 at 4 Dock Street
===========================
                          Expiring                          Quote 1
Value                     not stated                        not stated
                          [line 7]                          [line 7]

Building                  covered                           MISSING (no limit)
                          [line 22, policy-wide]            [line 14, policy-wide]
  Limit per occurrence    800,000                           -
                          [line 9]
  Deductible              5,000                             -
                          [line 23, policy-wide]

Windstorm                 not covered                       added
                                                            [line 20, policy-wide]
  Limit per occurrence    -                                 not stated

Vehicle VAN1
============
                          Expiring                          Quote 1
Value                     not stated                        not stated
                          [line 12]                         [line 8]

Collision                 covered                           same
                          [line 25, policy-wide]            [line 17, policy-wide]
  Limit per occurrence    38,000                            38,000
                          [line 14]                         [line 10]
  Deductible              500                               500
                          [line 26, policy-wide]            [line 18, policy-wide]

Vehicle VAN2
============
                          Expiring                          Quote 1
Value                     not stated                        not stated
                          [line 17]                         [line 13]

Collision                 covered                           INCOMPARABLE
                          [line 25, policy-wide]            [line 17, policy-wide]
  Limit per occurrence    30,000                            not stated
                          [line 19]                         INCOMPARABLE: not stated in both
  Deductible              500                               500
                          [line 26, policy-wide]            [line 18, policy-wide]
