RENEWAL COVERAGE COMPARISON
Amounts are in USD. Each change reads expiring -> quote.

                          Expiring                          Quote 1                           Quote 2
File                      old.xml                           q1.xml                            q2.xml
Insurer                   Ash                               Ash                               Ash
Premium                   not stated                        not stated                        not stated
                          for 2026-02-01 to 2027-02-01      for 2027-02-01 to 2028-02-01      for 2027-02-01 to 2028-02-01
                          [line 1]                          [line 1]                          [line 1]
To check by hand          0                                 1                                 0

Total limits
============
                          Expiring                          Quote 1                           Quote 2
Building                  1,000,000 (2 buildings)           1,000,000 (2 buildings)           250,000 (1 building)
                          [line 5, policy-wide] SHARED      [line 4]                          [line 4, policy-wide] SHARED
                          shared outside this total         [line 12]                         shared outside this total
                                                            in doubt                          750,000 less
Contents                  1,000,000 (2 buildings)           1,000,000 (2 buildings)           250,000 (1 building)
                          [line 5, policy-wide] SHARED      [line 7]                          [line 4, policy-wide] SHARED
                          shared outside this total         [line 16, policy-wide]            shared outside this total
                                                            in doubt                          750,000 less

Quote 1: q1.xml
===============

Changes of coverage
-------------------
INCOMPARABLE: Building, In doubt (check by hand)
  no -> yes [line 16, policy-wide]
    Building 1 at 1 Mill Road
INCOMPARABLE: Contents, In doubt (check by hand)
  no -> yes [line 16, policy-wide]
    Building 1 at 1 Mill Road
broader: Building, Limit per occurrence (shared less widely)
  500,000 SHARED by Building and Contents of 1 building [line 5, policy-wide] -> 500,000 [line 4]
    Building 1 at 1 Mill Road
  500,000 SHARED by Building and Contents of 1 building [line 5, policy-wide] -> 500,000 [line 12]
    Building 1 at 2 Mill Road
broader: Contents, Limit per occurrence (shared less widely)
  500,000 SHARED by Building and Contents of 1 building [line 5, policy-wide] -> 500,000 [line 7]
    Building 1 at 1 Mill Road
  500,000 SHARED by Building and Contents of 1 building [line 5, policy-wide] -> 500,000 for each [line 16, policy-wide]
    Building 1 at 2 Mill Road

Quote 2: q2.xml
===============

Items added or dropped
----------------------
MISSING: Building 1 at 1 Mill Road [line 2]
  Building; Contents
MISSING: Building 1 at 2 Mill Road [line 3]
  Building; Contents
new: Building 1 at 3 Mill Road [line 2]
  Building; Contents

Changes of coverage
-------------------
NARROWER: Building, Limit per occurrence (lower limit)
  500,000 SHARED by Building and Contents of the policy [line 5, policy-wide] -> 250,000 SHARED by Building and Contents of the policy [line 4, policy-wide]
    The policy as a whole
NARROWER: Contents, Limit per occurrence (lower limit)
  500,000 SHARED by Building and Contents of the policy [line 5, policy-wide] -> 250,000 SHARED by Building and Contents of the policy [line 4, policy-wide]
    The policy as a whole

To check by hand
================
Quote 1, line 16: This shared limit isn't shown for Building and Contents of 2 buildings, where another is stated. It may apply there too.
