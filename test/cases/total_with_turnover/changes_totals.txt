RENEWAL COVERAGE COMPARISON
Amounts are in USD. Each change reads expiring -> quote.

                          Expiring                          Quote 1                           Quote 2
File                      old.xml                           q1.xml                            q2.xml
Insurer                   Ash                               Ash                               Ash
Premium                   not stated                        not stated                        not stated
                          for 2026-02-01 to 2027-02-01      for 2027-02-01 to 2028-02-01      for 2027-02-01 to 2028-02-01
                          [line 1]                          [line 1]                          [line 1]
To check by hand          0                                 0                                 0

Total limits
============
                          Expiring                          Quote 1                           Quote 2
Building                  700,001 (2 buildings)             950,001.50 (3 buildings)          400,000.25 (1 building)
                          [line 7]                          [line 7]                          [line 7]
                          [line 11]                         [line 11]                         300,000.75 less
                                                            [line 15]
                                                            250,000.50 more
Windstorm                 200,000 (2 buildings)             300,000 (3 buildings)             100,000 (1 building)
                          [line 3, policy-wide]             [line 3, policy-wide]             [line 3, policy-wide]
                                                            100,000 more                      100,000 less

Quote 1: q1.xml
===============

Items added or dropped
----------------------
new: Building 1 at 3 Mill Road [line 13]
  Building; Windstorm

Changes of coverage
-------------------
None.

Quote 2: q2.xml
===============

Items added or dropped
----------------------
MISSING: Building 1 at 2 Mill Road [line 9]
  Building; Windstorm

Changes of coverage
-------------------
None.
