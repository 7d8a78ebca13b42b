RENEWAL COVERAGE COMPARISON
Amounts are in USD. Each [source] is in its column's file.

                          Expiring                          Quote 1                           Quote 2
File                      expiring.xml                      thrift.xml                        harbor.xml
Insurer                   Harbor Mutual, HM-1001            Thrift Casualty, Q-77             Harbor Mutual, HM-1002
Premium                   18,400                            14,950                            19,100
                          for 2026-02-01 to 2027-02-01      for 2027-02-01 to 2028-02-01      for 2027-02-01 to 2028-02-01
                          [line 2]                          [line 2]                          [line 2]
Coverages                 8 in force                        1 MISSING                         1 broader
                                                            3 NARROWER                        7 same
                                                            3 INCOMPARABLE
                                                            1 broader
                                                            1 same
To check by hand          0                                 1                                 0

Building 1 at 12 Mill Road, Salem
=================================
                          Expiring                          Quote 1                           Quote 2
Value                     1,200,000                         1,250,000                         1,200,000
                          [line 4]                          [line 5]                          [line 4]

Building                  covered                           NARROWER                          same
                          [line 20, policy-wide]            [line 7, policy-wide]             [line 20, policy-wide]
  Limit per occurrence    1,200,000                         1,200,000 SHARED by 2 buildings   1,200,000
                          [line 6]                          [line 8, policy-wide]             [line 6]
                                                            NARROWER: shared more widely
  Deductible              5,000                             5,000                             5,000
                          [line 21, policy-wide]            [line 9, policy-wide]             [line 21, policy-wide]
  Valuation               replacement cost                  replacement cost                  replacement cost
                          [line 22, policy-wide]            [line 10, policy-wide]            [line 22, policy-wide]

Flood                     covered                           NARROWER                          same
                          [line 24, policy-wide]            [line 12, policy-wide]            [line 24, policy-wide]
  Limit per occurrence    400,000                           250,000 for each                  400,000
                          [line 37, endorsement HM 12]      [line 13, policy-wide]            [line 37, endorsement HM 12]
                                                            NARROWER: lower limit

Windstorm                 covered                           NARROWER                          same
                          [line 27, policy-wide]            [line 15, policy-wide]            [line 27, policy-wide]
  Limit per occurrence    500,000 for each                  500,000 for each                  500,000 for each
                          [line 28, policy-wide]            [line 16, policy-wide]            [line 28, policy-wide]
  Deductible              10,000                            25,000 (2% of 1,250,000)          10,000
                          [line 29, policy-wide]            [line 17, policy-wide]            [line 29, policy-wide]
                                                            [value: line 5]
                                                            NARROWER: higher deductible

Building 1 at 4 Dock Street, Salem
==================================
                          Expiring                          Quote 1                           Quote 2
Value                     800,000                           not stated                        800,000
                          [line 9]                          [line 4]                          [line 9]

Building                  covered                           INCOMPARABLE                      same
                          [line 20, policy-wide]            [line 7, policy-wide]             [line 20, policy-wide]
  Limit per occurrence    800,000                           1,200,000 SHARED by 2 buildings   800,000
                          [line 11]                         [line 8, policy-wide]             [line 11]
                                                            INCOMPARABLE: higher, but shared
                                                            more widely
  Deductible              5,000                             5,000                             5,000
                          [line 21, policy-wide]            [line 9, policy-wide]             [line 21, policy-wide]
  Valuation               replacement cost                  replacement cost                  replacement cost
                          [line 22, policy-wide]            [line 10, policy-wide]            [line 22, policy-wide]

Flood                     covered                           MISSING (removed)                 same
                          [line 24, policy-wide]            [line 31, endorsement TC 90]      [line 24, policy-wide]
  Limit per occurrence    250,000 for each                  -                                 250,000 for each
                          [line 25, policy-wide]                                              [line 25, policy-wide]

Windstorm                 covered                           INCOMPARABLE                      same
                          [line 27, policy-wide]            [line 15, policy-wide]            [line 27, policy-wide]
  Limit per occurrence    500,000 for each                  500,000 for each                  500,000 for each
                          [line 28, policy-wide]            [line 16, policy-wide]            [line 28, policy-wide]
  Deductible              10,000                            2% of a value that isn't stated   10,000
                          [line 29, policy-wide]            [line 17, policy-wide]            [line 29, policy-wide]
                                                            INCOMPARABLE: a percentage of an
                                                            unknown amount

Vehicle 1FTBW3XM5HKA12345, 2021 Ford Transit
============================================
                          Expiring                          Quote 1                           Quote 2
Value                     38,000                            not stated                        38,000
                          [line 14]                         [line 6]                          [line 14]

Collision                 covered                           broader                           same
                          [line 15]                         [line 19, policy-wide]            [line 15]
  Limit per occurrence    38,000                            38,000                            38,000
                          [line 16]                         [line 20, policy-wide]            [line 16]
  Deductible              1,000                             500                               1,000
                          [line 17]                         [line 21, policy-wide]            [line 17]
                                                            broader: lower deductible

The policy as a whole
=====================
                          Expiring                          Quote 1                           Quote 2

Code L-950 of THRIFT      not covered                       INCOMPARABLE                      missing, as it is now
CASUALTY (not in the                                        [line 27, policy-wide]
table)
  Limit per occurrence    -                                 25,000                            -
                                                            [line 28, policy-wide]

General liability         covered                           same                              broader
                          [line 31, policy-wide]            [line 23, policy-wide]            [line 31, policy-wide]
  Limit per occurrence    1,000,000                         1,000,000                         1,000,000
                          [line 32, policy-wide]            [line 24, policy-wide]            [line 32, policy-wide]
  Aggregate limit         2,000,000                         2,000,000                         3,000,000
                          [line 33, policy-wide]            [line 25, policy-wide]            [line 33, policy-wide]
                                                                                              broader: higher limit

Shared limits
=============
Quote 1: the limit at line 8 is one amount for all of
  Building 1 at 4 Dock Street, Salem
  Building 1 at 12 Mill Road, Salem

To check by hand
================
Quote 1, line 27: The table has no row for Thrift Casualty's code L-950.
