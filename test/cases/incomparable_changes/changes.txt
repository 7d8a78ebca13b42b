RENEWAL COVERAGE COMPARISON
Amounts are in USD. Each change reads expiring -> quote.

                          Expiring                          Quote 1
File                      old.xml                           q1.xml
Insurer                   Ash                               Ash
Premium                   not stated                        not stated
                          for 2026-02-01 to 2027-02-01      for 2027-02-01 to 2028-02-01
                          [line 1]                          [line 1]
To check by hand          0                                 3

Quote 1: q1.xml
===============

Changes of coverage
-------------------
MISSING: Building
  covered [line 12, policy-wide] -> MISSING (no limit) [line 8, policy-wide]
    Building 1 at 4 Dock Street
INCOMPARABLE: Code X9 of ASH (not in the table)
  not covered -> INCOMPARABLE [line 18, policy-wide]
    The policy as a whole
INCOMPARABLE: General liability, Deductible (not stated in both)
  not stated -> 2,500 [line 16, policy-wide]
    The policy as a whole
INCOMPARABLE: Windstorm, Later endorsement (the wording differs)
  not stated -> removes WIND on 2027-06-01 [line 25, endorsement A 4]
    all 2 buildings in both policies
INCOMPARABLE: Windstorm, In doubt (check by hand)
  no -> yes [line 22, endorsement A 3]
    Building 1 at 12 Mill Road

To check by hand
================
Quote 1, line 18: The table has no row for Ash's code X9.
Quote 1, line 22: An endorsement changes WIND, and doesn't say what that changes.
Quote 1, line 25: An endorsement removes WIND on 2027-06-01. The sheet shows the terms before that.
