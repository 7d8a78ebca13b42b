RENEWAL COVERAGE COMPARISON
Amounts are in USD. Each change reads expiring -> quote.

                          Expiring                          Quote 1                           Quote 2
File                      old.xml                           q1.xml                            q2.xml
Insurer                   Ash                               Ash                               Ash
Premium                   not stated                        not stated                        not stated
                          for 2026-02-01 to 2027-02-01      for 2027-02-01 to 2028-02-01      for 2027-02-01 to 2027-08-01
                          [line 1]                          [line 1]                          [line 1]
To check by hand          0                                 0                                 1

Quote 1: q1.xml
===============

Changes of coverage
-------------------
MISSING: Flood
  covered [line 9, policy-wide] -> MISSING (removed) [line 20, endorsement A 1]
    Building 1 at 4 Dock Street
NARROWER: Flood, Limit per occurrence (lower limit)
  250,000 for each [line 10, policy-wide] -> 100,000 for each [line 10, policy-wide]
    Building 1 at 12 Mill Road
    Building 1 at 7 Barn Lane
NARROWER: Windstorm, Limit per occurrence (lower limit)
  500,000 for each [line 6, policy-wide] -> 400,000 for each [line 6, policy-wide]
    all 3 buildings in both policies
NARROWER: Windstorm, Deductible (higher deductible)
  10,000 [line 7, policy-wide] -> 20,000 (2% of 1,000,000) [line 7, policy-wide] [value: line 2]
    Building 1 at 12 Mill Road
broader: General liability, Aggregate limit (higher limit)
  2,000,000 [line 14, policy-wide] -> 3,000,000 [line 14, policy-wide]
    The policy as a whole
broader: Windstorm, Deductible (lower deductible)
  10,000 [line 7, policy-wide] -> 8,000 (2% of 400,000) [line 7, policy-wide] [value: line 3]
    Building 1 at 4 Dock Street
added: Earthquake
  not covered -> added [line 16]
    Building 1 at 12 Mill Road
    Building 1 at 7 Barn Lane

Quote 2: q2.xml
===============

Changes of coverage
-------------------
None.

To check by hand
================
Quote 2, line 1: It runs for 181 days, and the expiring policy for 365.
