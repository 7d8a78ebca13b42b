RENEWAL COVERAGE COMPARISON
Amounts are in USD. Each [source] is in its column's file.

                          Expiring                          Quote 1
File                      old.xml                           q1.xml
Insurer                   Ash                               Ash
Premium                   not stated                        not stated
                          for 2026-02-01 to 2027-02-01      for 2027-02-01 to 2028-02-01
                          [line 1]                          [line 1]
Coverages                 2 in force                        1 NARROWER
                                                            1 same
To check by hand          0                                 0

Total limits
============
                          Expiring                          Quote 1
Building                  1,300,000 (2 buildings)           1,100,000 (2 buildings)
                          [line 4]                          [line 4]
                          [line 8]                          [line 8]
                                                            200,000 less

Building 1 at 1 Mill Road
=========================
                          Expiring                          Quote 1
Value                     not stated                        not stated
                          [line 2]                          [line 2]

Building                  covered                           NARROWER
                          [line 3]                          [line 3]
  Limit per occurrence    800,000                           600,000
                          [line 4]                          [line 4]
                                                            NARROWER: lower limit

Building 1 at 2 Mill Road
=========================
                          Expiring                          Quote 1
Value                     not stated                        not stated
                          [line 6]                          [line 6]

Building                  covered                           same
                          [line 7]                          [line 7]
  Limit per occurrence    500,000                           500,000
                          [line 8]                          [line 8]
