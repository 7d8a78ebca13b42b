RENEWAL COVERAGE COMPARISON
Amounts are in USD. Each [source] is in its column's file.

                          Expiring                          Quote 1
File                      old.xml                           q1.xml
Insurer                   Ash                               Ash
Premium                   not stated                        not stated
                          for 2026-02-01 to 2027-02-01      for 2027-02-01 to 2028-02-01
                          [line 1]                          [line 1]
Coverages                 1 in force                        1 INCOMPARABLE
To check by hand          0                                 0

Building 1 at 12 Mill Road
==========================
                          Expiring                          Quote 1
Value                     not stated                        not stated
                          [line 2]                          [line 2]

Windstorm                 covered                           INCOMPARABLE
                          [line 3, policy-wide]             [line 3, policy-wide]
  Limit per occurrence    500,000                           500,000
                          [line 4, policy-wide]             [line 4, policy-wide]
  Deductible              10,000                            5% of an amount that isn't
                          [line 5, policy-wide]             stated
                                                            [line 5, policy-wide]
                                                            INCOMPARABLE: a percentage of an
                                                            unknown amount
