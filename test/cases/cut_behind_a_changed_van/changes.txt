RENEWAL COVERAGE COMPARISON
Amounts are in USD. Each change reads expiring -> quote.

                          Expiring                          Quote 1                           Quote 2                           Quote 3
File                      old.xml                           q1.xml                            q2.xml                            q3.xml
Insurer                   Ash                               Ash                               Ash                               Ash
Premium                   not stated                        not stated                        not stated                        not stated
                          for 2026-02-01 to 2027-02-01      for 2027-02-01 to 2028-02-01      for 2027-02-01 to 2028-02-01      for 2027-02-01 to 2028-02-01
                          [line 1]                          [line 1]                          [line 1]                          [line 1]
To check by hand          0                                 0                                 0                                 0

Quote 1: q1.xml
===============

Items added or dropped
----------------------
MISSING: Vehicle V1 [line 2]
  Auto liability

Changes of coverage
-------------------
NARROWER: Auto liability, Limit per occurrence (lower limit)
  1,000,000 [line 4, policy-wide] -> 100,000 [line 3, policy-wide]
    The policy as a whole

Quote 2: q2.xml
===============

Items added or dropped
----------------------
MISSING: Vehicle V1 [line 2]
  Auto liability
new: Vehicle V2 [line 2]
  Auto liability

Changes of coverage
-------------------
NARROWER: Auto liability, Limit per occurrence (lower limit)
  1,000,000 [line 4, policy-wide] -> 100,000 [line 4, policy-wide]
    The policy as a whole

Quote 3: q3.xml
===============

Changes of coverage
-------------------
None.
