RENEWAL COVERAGE COMPARISON
Amounts are in USD. Each change reads expiring -> quote.

                          Expiring                          Quote 1                           Quote 2
File                      old.xml                           q1.xml                            q2.xml
Insurer                   Ash                               Ash                               Ash
Premium                   not stated                        not stated                        not stated
                          for 2026-02-01 to 2027-02-01      for 2027-02-01 to 2028-02-01      for 2027-02-01 to 2028-02-01
                          [line 1]                          [line 1]                          [line 1]
To check by hand          0                                 0                                 0

Total limits
============
                          Expiring                          Quote 1                           Quote 2
Building                  1,000,000 (1 building)            1,200,000 (1 building)            800,000 (1 building)
                          [line 4]                          [line 4, policy-wide] SHARED      [line 4, policy-wide] SHARED
                                                            shared outside this total         shared outside this total
                                                                                              200,000 less
Contents                  500,000 (1 building)              1,200,000 (1 building)            800,000 (1 building)
                          [line 7]                          [line 4, policy-wide] SHARED      [line 4, policy-wide] SHARED
                                                            shared outside this total         shared outside this total

Quote 1: q1.xml
===============

Changes of coverage
-------------------
INCOMPARABLE: Building, Limit per occurrence (higher, but shared more widely)
  1,000,000 [line 4] -> 1,200,000 SHARED by Building and Contents of 1 building [line 4, policy-wide]
    Building 1 at 1 Mill Road
INCOMPARABLE: Contents, Limit per occurrence (higher, but shared more widely)
  500,000 [line 7] -> 1,200,000 SHARED by Building and Contents of 1 building [line 4, policy-wide]
    Building 1 at 1 Mill Road

Quote 2: q2.xml
===============

Changes of coverage
-------------------
NARROWER: Building, Limit per occurrence (lower, and shared more widely)
  1,000,000 [line 4] -> 800,000 SHARED by Building and Contents of 1 building [line 4, policy-wide]
    Building 1 at 1 Mill Road
INCOMPARABLE: Contents, Limit per occurrence (higher, but shared more widely)
  500,000 [line 7] -> 800,000 SHARED by Building and Contents of 1 building [line 4, policy-wide]
    Building 1 at 1 Mill Road
