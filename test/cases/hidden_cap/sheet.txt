RENEWAL COVERAGE COMPARISON
Amounts are in USD. Each [source] is in its column's file.

                          Expiring                          Quote 1                           Quote 2
File                      old.xml                           q1.xml                            q2.xml
Insurer                   Ash                               Ash                               Ash
Premium                   not stated                        not stated                        not stated
                          for 2026-02-01 to 2027-02-01      for 2027-02-01 to 2028-02-01      for 2027-02-01 to 2028-02-01
                          [line 1]                          [line 1]                          [line 1]
Coverages                 2 in force                        2 INCOMPARABLE                    2 same
To check by hand          0                                 1                                 1

Building 1 at 12 Mill Road
==========================
                          Expiring                          Quote 1                           Quote 2
Value                     not stated                        not stated                        not stated
                          [line 2]                          [line 2]                          [line 2]

Building                  covered                           INCOMPARABLE                      same
                          [line 3]                          [line 12, policy-wide]            [line 8, policy-wide]
  Limit per occurrence    500,000                           500,000                           500,000
                          [line 4]                          [line 4]                          [line 4]
  In doubt                no                                yes                               no
                                                            [line 13, policy-wide]
                                                            INCOMPARABLE: check by hand

Building 1 at 4 Dock Street
===========================
                          Expiring                          Quote 1                           Quote 2
Value                     not stated                        not stated                        not stated
                          [line 7]                          [line 7]                          [line 7]

Building                  covered                           INCOMPARABLE                      same
                          [line 8]                          [line 12, policy-wide]            [line 8, policy-wide]
  Limit per occurrence    500,000                           500,000                           500,000
                          [line 9]                          [line 9]                          [line 9, policy-wide]
  In doubt                no                                yes                               no
                                                            [line 13, policy-wide]
                                                            INCOMPARABLE: check by hand

To check by hand
================
Quote 1, line 13: This shared limit isn't shown for 2 buildings, where another is stated. It may apply there too.
Quote 2, line 9: This shared limit isn't shown for 1 building, where another is stated. It may apply there too.
