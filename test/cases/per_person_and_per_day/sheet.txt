RENEWAL COVERAGE COMPARISON
Amounts are in USD. Each [source] is in its column's file.

                          Expiring                          Quote 1
File                      old.xml                           q1.xml
Insurer                   Ash                               Ash
Premium                   not stated                        not stated
                          for 2026-02-01 to 2027-02-01      for 2027-02-01 to 2028-02-01
                          [line 1]                          [line 1]
Coverages                 3 in force                        2 NARROWER
                                                            1 broader
To check by hand          0                                 2

Vehicle VAN1
============
                          Expiring                          Quote 1
Value                     not stated                        not stated
                          [line 2]                          [line 2]

Medical payments          covered                           NARROWER
                          [line 4, policy-wide]             [line 4, policy-wide]
  Limit per person        5,000 for each                    5,000 SHARED by 2 vehicles
                          [line 5, policy-wide]             [line 5, policy-wide]
                                                            NARROWER: shared more widely

Rental                    covered                           broader
                          [line 7]                          [line 7]
  Limit per day           50                                60.50
                          [line 8]                          [line 8]
                                                            broader: higher limit

Vehicle VAN2
============
                          Expiring                          Quote 1
Value                     not stated                        not stated
                          [line 3]                          [line 3]

Medical payments          covered                           NARROWER
                          [line 4, policy-wide]             [line 4, policy-wide]
  Limit per person        5,000 for each                    5,000 SHARED by 2 vehicles
                          [line 5, policy-wide]             [line 5, policy-wide]
                                                            NARROWER: shared more widely

Shared limits
=============
Quote 1: the limit at line 5 is one amount for all of
  Vehicle VAN1
  Vehicle VAN2

To check by hand
================
Quote 1, line 11: An endorsement removes TOW for 2 vehicles, where no such coverage is listed.
Quote 1, line 12: <Text> wasn't read.
