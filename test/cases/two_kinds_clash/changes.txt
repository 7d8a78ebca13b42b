RENEWAL COVERAGE COMPARISON
Amounts are in USD. Each change reads expiring -> quote.

                          Expiring                          Quote 1
File                      old.xml                           q1.xml
Insurer                   Ash                               Ash
Premium                   not stated                        not stated
                          for 2026-02-01 to 2027-02-01      for 2027-02-01 to 2028-02-01
                          [line 1]                          [line 1]
To check by hand          0                                 0

Quote 1: q1.xml
===============

Items added or dropped
----------------------
MISSING: Building 1 at 1 Mill Road [line 2]
  Flood
MISSING: Vehicle VAN1 [line 3]
  Flood
new: Building 1 at 2 Mill Road [line 2]
  Flood
new: Vehicle VAN2 [line 3]
  Flood

Changes of coverage
-------------------
NARROWER: Flood, Limit per occurrence (lower limit)
  40,000 [line 8, policy-wide] -> 10,000 [line 8, policy-wide]
    The policy as a whole
INCOMPARABLE: Flood, In doubt (check by hand)
  yes [line 5, policy-wide] -> yes [line 5, policy-wide]
    The policy as a whole
