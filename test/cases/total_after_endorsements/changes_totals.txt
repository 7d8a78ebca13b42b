RENEWAL COVERAGE COMPARISON
Amounts are in USD. Each change reads expiring -> quote.

                          Expiring                          Quote 1
File                      old.xml                           q1.xml
Insurer                   Ash                               Ash
Premium                   not stated                        not stated
                          for 2026-02-01 to 2027-02-01      for 2027-02-01 to 2028-02-01
                          [line 1]                          [line 1]
To check by hand          0                                 1

Total limits
============
                          Expiring                          Quote 1
Flood                     950,000 (4 buildings)             550,000 (3 buildings)
                          [line 6]                          [line 6]
                          [line 10, policy-wide]            [line 10, policy-wide]
                          [line 14, endorsement E1]         400,000 less

Quote 1: q1.xml
===============

Changes of coverage
-------------------
MISSING: Flood
  covered [line 9, policy-wide] -> MISSING (removed) [line 13, endorsement E2]
    Building 1 at 4 Mill Road
NARROWER: Flood, Limit per occurrence (lower limit)
  400,000 [line 14, endorsement E1] -> 250,000 for each [line 10, policy-wide]
    Building 1 at 1 Mill Road
INCOMPARABLE: Flood, Later endorsement (the wording differs)
  not stated -> changes F on 2027-06-01 [line 16, endorsement E3]
    Building 1 at 1 Mill Road

To check by hand
================
Quote 1, line 16: An endorsement changes F on 2027-06-01. The sheet shows the terms before that.
