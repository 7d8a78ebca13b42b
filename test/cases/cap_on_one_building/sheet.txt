RENEWAL COVERAGE COMPARISON
Amounts are in USD. Each [source] is in its column's file.

                          Expiring                          Quote 1
File                      old.xml                           q1.xml
Insurer                   Ash                               Ash
Premium                   not stated                        not stated
                          for 2026-02-01 to 2027-02-01      for 2027-02-01 to 2028-02-01
                          [line 1]                          [line 1]
Coverages                 2 in force                        2 INCOMPARABLE
To check by hand          0                                 1

Building 1 at 1 Mill Road
=========================
                          Expiring                          Quote 1
Value                     not stated                        not stated
                          [line 2]                          [line 2]

Building                  covered                           INCOMPARABLE
                          [line 3]                          [line 10, policy-wide]
  Limit per occurrence    1,000,000                         1,000,000
                          [line 4]                          [line 4]
  In doubt                no                                yes
                                                            [line 11, policy-wide]
                                                            INCOMPARABLE: check by hand

Contents                  covered                           INCOMPARABLE
                          [line 6]                          [line 10, policy-wide]
  Limit per occurrence    300,000                           300,000
                          [line 7]                          [line 7]
  In doubt                no                                yes
                                                            [line 11, policy-wide]
                                                            INCOMPARABLE: check by hand

To check by hand
================
Quote 1, line 11: This shared limit isn't shown for Building and Contents of 1 building, where another is stated. It may apply there too.
