RENEWAL COVERAGE COMPARISON
Amounts are in USD. Each change reads expiring -> quote.

                          Expiring                          Quote 1                           Quote 2
File                      old.xml                           q1.xml                            q2.xml
Insurer                   Ash                               Ash                               Ash
Premium                   not stated                        not stated                        not stated
                          for 2026-02-01 to 2027-02-01      for 2027-02-01 to 2028-02-01      for 2027-02-01 to 2028-02-01
                          [line 1]                          [line 1]                          [line 1]
To check by hand          0                                 1                                 0

Total limits
============
                          Expiring                          Quote 1                           Quote 2
Building                  2,000,000 (2 buildings)           3,000,000 (2 buildings)           2,500,000 (2 buildings)
                          [line 4]                          [line 4]                          [line 5, policy-wide] SHARED
                          [line 9]                          [line 9]                          500,000 more
                                                            in doubt

Quote 1: q1.xml
===============

Changes of coverage
-------------------
INCOMPARABLE: Building, In doubt (check by hand)
  no -> yes [line 13, policy-wide]
    all 2 buildings in both policies
broader: Building, Limit per occurrence (higher limit)
  1,000,000 [line 4] -> 1,500,000 [line 4]
    Building 1 at 1 Mill Road
  1,000,000 [line 9] -> 1,500,000 [line 9]
    Building 1 at 2 Mill Road

Quote 2: q2.xml
===============

Changes of coverage
-------------------
INCOMPARABLE: Building, Limit per occurrence (higher, but shared more widely)
  1,000,000 [line 4] -> 2,500,000 SHARED by 2 buildings [line 5, policy-wide]
    Building 1 at 1 Mill Road
  1,000,000 [line 9] -> 2,500,000 SHARED by 2 buildings [line 5, policy-wide]
    Building 1 at 2 Mill Road

To check by hand
================
Quote 1, line 13: This shared limit isn't shown for 2 buildings, where another is stated. It may apply there too.
