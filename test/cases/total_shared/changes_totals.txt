RENEWAL COVERAGE COMPARISON
Amounts are in USD. Each change reads expiring -> quote.

                          Expiring                          Quote 1
File                      old.xml                           q1.xml
Insurer                   Ash                               Ash
Premium                   not stated                        not stated
                          for 2026-02-01 to 2027-02-01      for 2027-02-01 to 2028-02-01
                          [line 1]                          [line 1]
To check by hand          0                                 0

Total limits
============
                          Expiring                          Quote 1
Flood                     500,000 (2 buildings)             300,000 (2 buildings)
                          [line 6, policy-wide]             [line 6, policy-wide] SHARED
                                                            shared outside this total
                                                            200,000 less

Quote 1: q1.xml
===============

Changes of coverage
-------------------
INCOMPARABLE: Flood, Limit per occurrence (higher, but shared more widely)
  250,000 for each [line 6, policy-wide] -> 300,000 SHARED by 2 buildings and 1 vehicle [line 6, policy-wide]
    all 2 buildings in both policies
    Vehicle VAN1
