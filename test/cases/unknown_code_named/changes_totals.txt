RENEWAL COVERAGE COMPARISON
Amounts are in USD. Each change reads expiring -> quote.

                          Expiring                          Quote 1
File                      old.xml                           q1.xml
Insurer                   Ash                               Ash
Premium                   not stated                        not stated
                          for 2026-02-01 to 2027-02-01      for 2027-02-01 to 2028-02-01
                          [line 1]                          [line 1]
To check by hand          1                                 1

Total limits
============
                          Expiring                          Quote 1
Code EQ of ASH (not in    500,000 (1 building)              50,000 (1 building)
the table)                [line 4, policy-wide]             [line 4, policy-wide]
                                                            450,000 less

Quote 1: q1.xml
===============

Changes of coverage
-------------------
NARROWER: Code EQ of ASH (not in the table), Limit per occurrence (lower limit)
  500,000 [line 4, policy-wide] -> 50,000 [line 4, policy-wide]
    Building 1 at 1 Mill Road

To check by hand
================
Expiring, line 3: The table has no row for Ash's code EQ.
Quote 1, line 3: The table has no row for Ash's code EQ.
