RENEWAL COVERAGE COMPARISON
Amounts are in USD. Each [source] is in its column's file.

                          Expiring                          Quote 1                           Quote 2                           Quote 3
File                      old.xml                           q1.xml                            q2.xml                            q3.xml
Insurer                   Ash                               Ash                               Ash                               Ash
Premium                   not stated                        not stated                        not stated                        not stated
                          for 2026-02-01 to 2027-02-01      for 2027-03-01 to 2027-09-01      for 2027-02-01 to 2028-01-29      for 2027-02-01 to 2028-01-28
                          [line 1]                          [line 1]                          [line 1]                          [line 1]
Coverages                 1 in force                        1 same                            1 same                            1 same
To check by hand          0                                 2                                 0                                 1

The policy as a whole
=====================
                          Expiring                          Quote 1                           Quote 2                           Quote 3

Liability                 covered                           same                              same                              same
                          [line 2, policy-wide]             [line 2, policy-wide]             [line 2, policy-wide]             [line 2, policy-wide]
  Limit per occurrence    1,000,000                         1,000,000                         1,000,000                         1,000,000
                          [line 3, policy-wide]             [line 3, policy-wide]             [line 3, policy-wide]             [line 3, policy-wide]

To check by hand
================
Quote 1, line 1: It starts on 2027-03-01, after the expiring policy ends on 2027-02-01.
Quote 1, line 1: It runs for 184 days, and the expiring policy for 365.
Quote 3, line 1: It runs for 361 days, and the expiring policy for 365.
