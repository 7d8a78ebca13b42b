RENEWAL COVERAGE COMPARISON
Amounts are in USD. Each [source] is in its column's file.

                          Expiring                          Quote 1                           Quote 2
File                      old.xml                           q1.xml                            q2.xml
Insurer                   Ash                               Elm                               Elm
Premium                   not stated                        not stated                        not stated
                          for 2026-02-01 to 2027-02-01      for 2027-02-01 to 2028-02-01      for 2027-02-01 to 2028-02-01
                          [line 1]                          [line 1]                          [line 1]
Coverages                 2 in force                        1 NARROWER                        1 INCOMPARABLE
                                                            1 broader                         1 same
To check by hand          0                                 0                                 0

Building 1 at 1 Mill Road
=========================
                          Expiring                          Quote 1                           Quote 2
Value                     900,000                           900,000                           900,000
                          [line 2]                          [line 2]                          [line 2]

Building                  covered                           NARROWER                          same
                          [line 3]                          [line 3]                          [line 3]
  Limit per occurrence    800,000                           800,000                           800,000
                          [line 4]                          [line 4]                          [line 4]
  Deductible              8,000                             8,000 (1% of 800,000)             8,000 (1% of 800,000)
                          [line 5]                          [line 5]                          [line 5]
                                                            [limit: line 4]                   [limit: line 4]
  Valuation               replacement cost                  actual cash value                 replacement cost
                          [line 6]                          [line 6]                          [line 6]
                                                            NARROWER: deducts depreciation

Windstorm                 covered                           broader                           INCOMPARABLE
                          [line 8]                          [line 8]                          [line 8]
  Limit per occurrence    400,000                           400,000                           400,000
                          [line 9]                          [line 9]                          [line 9]
  Deductible              20,000 (2% of 900,000, at least   18,000 (2% of 900,000)            2% of the loss
                          20,000)                           [line 10]                         [line 10]
                          [line 10]                         [value: line 2]                   INCOMPARABLE: a percentage of an
                          [value: line 2]                   broader: lower deductible         unknown amount
