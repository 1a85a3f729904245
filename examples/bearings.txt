PROCESS 6204 outer ring: verified saving 39,979.59

  Baseline cost for the same days  1,461,072.13
  Change in volume                  -322,519.63
  Change in material prices           38,443.40
  Ideas                              -39,979.59
  Other changes                       -6,759.91
  Actual cost                      1,130,256.40

IDEA Dress the wheel more often (Day shift), adopted 2025-01-01
  Saved 2025-01-01 to 2025-06-30   6,564.33
  Saved 2025-07-01 to 2025-12-31   4,491.39
  Saved 2026-01-01 to 2026-03-31   2,245.69
  Saved 2026-04-01 to 2026-06-30   2,763.93
  Verified saving                 16,065.34
  Of that, by 2025-12-31          11,055.72
  Earned on the scale              2,105.57
  Final award                      2,105.57
  Advance                          2,000.00
  Balance due                        105.57

IDEA Filter the coolant (Night shift), adopted 2025-07-01
  Saved 2025-07-01 to 2025-12-31   5,139.42
  Saved 2026-01-01 to 2026-03-31   2,744.71
  Saved 2026-04-01 to 2026-06-30   3,234.52
  Verified saving                 11,118.65
  Of that, by 2026-06-30          11,118.65
  Earned on the scale              2,111.87
  Final award                      2,111.87
  Advance                          1,100.00
  Balance due                      1,011.87

IDEA Quick-change jaws (Toolroom), adopted 2025-07-01, withdrawn 2026-01-01
  Saved 2025-07-01 to 2025-12-31                     9,925.19
  Verified saving                                    9,925.19
  Of that, by 2026-06-30                             9,925.19
  Earned on the scale                                1,985.04
  Kept, as the plant made 130,000 of 201,644 pieces    514.96
  Final award                                        2,500.00
  Advance                                            2,500.00
  Balance due                                            0.00

IDEA Shorter spark-out (Night shift), adopted 2026-04-01
  Saved 2026-04-01 to 2026-06-30  2,870.41
  Verified saving                 2,870.41
  Of that, by 2027-03-31          2,870.41
  Advance, not settled yet        1,200.00

TEAM Day shift: verified saving 16,065.34
         Final award  Balance
  Ana       1,403.71    70.38
  Bert        701.86    35.19
  Total     2,105.57   105.57

TEAM Night shift: verified saving 13,989.06
         Final award   Balance
  Chen        703.96    337.29
  Dora        703.96    337.29
  Emre        703.95    337.29
  Total     2,111.87  1,011.87
  Not settled yet: Shorter spark-out

TEAM Toolroom: verified saving 9,925.19
         Final award  Balance
  Femi      1,250.00     0.00
  Greta     1,250.00     0.00
  Total     2,500.00     0.00
