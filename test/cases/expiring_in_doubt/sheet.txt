RENEWAL COVERAGE COMPARISON
Amounts are in USD. Each [source] is in its column's file.

                          Expiring                          Quote 1                           Quote 2
File                      old.xml                           q1.xml                            q2.xml
Insurer                   Ash                               Ash                               Ash
Premium                   not stated                        not stated                        not stated
                          for 2026-02-01 to 2027-02-01      for 2027-02-01 to 2028-02-01      for 2027-02-01 to 2028-02-01
                          [line 1]                          [line 1]                          [line 1]
Coverages                 1 in force                        1 INCOMPARABLE                    1 NARROWER
To check by hand          1                                 0                                 0

The policy as a whole
=====================
                          Expiring                          Quote 1                           Quote 2

Liability                 covered                           INCOMPARABLE                      NARROWER
                          [line 2, policy-wide]             [line 2, policy-wide]             [line 2, policy-wide]
  Limit per occurrence    1,000,000                         1,000,000                         500,000
                          [line 3, policy-wide]             [line 3, policy-wide]             [line 3, policy-wide]
                                                                                              NARROWER: lower limit
  In doubt                yes                               no                                no
                          [line 6, endorsement E1]          INCOMPARABLE: check by hand       INCOMPARABLE: check by hand

To check by hand
================
Expiring, line 6: An endorsement changes G, and doesn't say what that changes.
