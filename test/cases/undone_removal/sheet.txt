RENEWAL COVERAGE COMPARISON
Amounts are in USD. Each [source] is in its column's file.

                          Expiring                          Quote 1                           Quote 2
File                      old.xml                           q1.xml                            q2.xml
Insurer                   Ash                               Ash                               Ash
Premium                   not stated                        not stated                        not stated
                          for 2026-02-01 to 2027-02-01      for 2027-02-01 to 2028-02-01      for 2027-02-01 to 2028-02-01
                          [line 1]                          [line 1]                          [line 1]
Coverages                 1 in force                        1 INCOMPARABLE                    1 same
To check by hand          0                                 1                                 0

Building 1 at 4 Dock Street
===========================
                          Expiring                          Quote 1                           Quote 2
Value                     not stated                        not stated                        not stated
                          [line 2]                          [line 2]                          [line 2]

Flood                     covered                           INCOMPARABLE                      same
                          [line 3, policy-wide]             [line 10, endorsement E2]         [line 10, endorsement E2]
  Limit per occurrence    250,000 for each                  250,000 for each                  250,000 for each
                          [line 4, policy-wide]             [line 11, endorsement E2]         [line 11, endorsement E2]
  In doubt                no                                yes                               no
                                                            [line 10, endorsement E2]
                                                            INCOMPARABLE: check by hand

To check by hand
================
Quote 1, line 10: This clause may undo the one at line 7, of the same date.
