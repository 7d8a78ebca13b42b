RENEWAL COVERAGE COMPARISON
Amounts are in USD. Each [source] is in its column's file.

                          Expiring                          Quote 1
File                      old.xml                           q1.xml
Insurer                   Ash                               Ash
Premium                   not stated                        not stated
                          for 2026-02-01 to 2027-02-01      for 2027-02-01 to 2028-02-01
                          [line 1]                          [line 1]
Coverages                 2 in force                        1 INCOMPARABLE
                                                            1 broader
To check by hand          0                                 1

Building 1 at 12 Mill Road
==========================
                          Expiring                          Quote 1
Value                     not stated                        not stated
                          [line 2]                          [line 2]

Flood                     covered                           broader
                          [line 4, policy-wide]             [line 4, policy-wide]
  Limit per occurrence    250,000 for each                  300,000 for each
                          [line 5, policy-wide]             [line 5, policy-wide]
                                                            broader: higher limit

Building 1 at 4 Dock Street
===========================
                          Expiring                          Quote 1
Value                     not stated                        not stated
                          [line 3]                          [line 3]

Flood                     covered                           INCOMPARABLE
                          [line 4, policy-wide]             [line 4, policy-wide]
  Limit per occurrence    250,000 for each                  300,000 for each
                          [line 5, policy-wide]             [line 5, policy-wide]
                                                            broader: higher limit
  In doubt                no                                yes
                                                            [line 8, endorsement E1]
                                                            INCOMPARABLE: check by hand

To check by hand
================
Quote 1, line 8: An endorsement changes F, and doesn't say what that changes.
