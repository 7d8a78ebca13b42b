RENEWAL COVERAGE COMPARISON
Amounts are in USD. Each change reads expiring -> quote.

                          Expiring                          Quote 1                           Quote 2                           Quote 3
File                      old.xml                           q1.xml                            q2.xml                            q3.xml
Insurer                   Ash                               Ash                               Ash                               Ash
Premium                   not stated                        not stated                        not stated                        not stated
                          for 2026-02-01 to 2027-02-01      for 2027-02-01 to 2028-02-01      for 2027-02-01 to 2028-02-01      for 2027-02-01 to 2028-02-01
                          [line 1]                          [line 1]                          [line 1]                          [line 1]
To check by hand          0                                 1                                 1                                 0

Quote 1: q1.xml
===============

Changes of coverage
-------------------
INCOMPARABLE: Building, In doubt (check by hand)
  no -> yes [line 19, policy-wide]
    all 2 buildings in both policies
INCOMPARABLE: Contents, In doubt (check by hand)
  no -> yes [line 19, policy-wide]
    all 2 buildings in both policies

Quote 2: q2.xml
===============

Changes of coverage
-------------------
INCOMPARABLE: Building, In doubt (check by hand)
  no -> yes [line 19]
    Building 1 at 1 Mill Road
INCOMPARABLE: Contents, In doubt (check by hand)
  no -> yes [line 19]
    Building 1 at 1 Mill Road

Quote 3: q3.xml
===============

Changes of coverage
-------------------
None.

To check by hand
================
Quote 1, line 19: This shared limit isn't shown for Building and Contents of 2 buildings, where another is stated. It may apply there too.
Quote 2, line 19: This shared limit isn't shown for Building and Contents of 1 building, where another is stated. It may apply there too.
