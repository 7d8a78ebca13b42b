RENEWAL COVERAGE COMPARISON
Amounts are in USD. Each change reads expiring -> quote.

                          Expiring                          Quote 1                           Quote 2                           Quote 3
File                      old.xml                           q1.xml                            q2.xml                            q3.xml
Insurer                   Ash                               Ash                               Ash                               Elm
Premium                   not stated                        not stated                        not stated                        not stated
                          for 2026-02-01 to 2027-02-01      for 2027-02-01 to 2028-02-01      for 2027-02-01 to 2028-02-01      for 2027-02-01 to 2028-02-01
                          [line 1]                          [line 1]                          [line 1]                          [line 1]
To check by hand          1                                 1                                 1                                 1

Quote 1: q1.xml
===============

Changes of coverage
-------------------
NARROWER: Code EQ of ASH (not in the table), Limit per occurrence (lower limit)
  500,000 for each [line 5, policy-wide] -> 20,000 [line 8]
    Vehicle VAN1

Quote 2: q2.xml
===============

Changes of coverage
-------------------
broader: Code EQ of ASH (not in the table), Limit per occurrence (higher limit)
  500,000 for each [line 5, policy-wide] -> 600,000 for each [line 5, policy-wide]
    Vehicle VAN1

Quote 3: q3.xml
===============

Changes of coverage
-------------------
MISSING: Code EQ of ASH (not in the table)
  covered [line 4, policy-wide] -> MISSING
    Vehicle VAN1
INCOMPARABLE: Code EQ of ELM (not in the table)
  not covered -> INCOMPARABLE [line 4, policy-wide]
    The policy as a whole

To check by hand
================
Expiring, line 4: The table has no row for Ash's code EQ.
Quote 1, line 4: The table has no row for Ash's code EQ.
Quote 2, line 4: The table has no row for Ash's code EQ.
Quote 3, line 4: The table has no row for Elm's code EQ.
