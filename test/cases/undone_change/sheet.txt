RENEWAL COVERAGE COMPARISON
Amounts are in USD. Each [source] is in its column's file.

                          Expiring                          Quote 1                           Quote 2
File                      old.xml                           q1.xml                            q2.xml
Insurer                   Ash                               Ash                               Ash
Premium                   not stated                        not stated                        not stated
                          for 2026-02-01 to 2027-02-01      for 2027-02-01 to 2028-02-01      for 2027-02-01 to 2028-02-01
                          [line 1]                          [line 1]                          [line 1]
Coverages                 2 in force                        1 INCOMPARABLE                    1 NARROWER
                                                            1 same                            1 same
To check by hand          0                                 1                                 0

Building 1 at 12 Mill Road
==========================
                          Expiring                          Quote 1                           Quote 2
Value                     not stated                        not stated                        not stated
                          [line 2]                          [line 2]                          [line 2]

Flood                     covered                           same                              same
                          [line 4, policy-wide]             [line 4, policy-wide]             [line 4, policy-wide]
  Limit per occurrence    250,000 for each                  250,000 for each                  250,000 for each
                          [line 5, policy-wide]             [line 14, endorsement E2]         [line 9, endorsement E2]

Building 1 at 4 Dock Street
===========================
                          Expiring                          Quote 1                           Quote 2
Value                     not stated                        not stated                        not stated
                          [line 3]                          [line 3]                          [line 3]

Flood                     covered                           INCOMPARABLE                      NARROWER
                          [line 4, policy-wide]             [line 4, policy-wide]             [line 4, policy-wide]
  Limit per occurrence    250,000 for each                  250,000 for each                  100,000
                          [line 5, policy-wide]             [line 14, endorsement E2]         [line 14, endorsement E1]
                                                                                              NARROWER: lower limit
  In doubt                no                                yes                               no
                                                            [line 13, endorsement E2]
                                                            INCOMPARABLE: check by hand

To check by hand
================
Quote 1, line 13: This clause may undo the one at line 8, of the same date.
