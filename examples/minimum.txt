PROCESS 6204 inner ring: verified saving 4,000.00

  Baseline cost for the same days  240,000.00
  Change in volume                       0.00
  Change in material prices              0.00
  Ideas                             -4,000.00
  Other changes                          0.00
  Actual cost                      236,000.00

IDEA Raise the feed (Day shift), adopted 2026-01-01
  Saved 2026-01-01 to 2026-12-31   4,000.00
  Verified saving                  4,000.00
  Of that, by 2026-12-31           4,000.00
  Short of the minimum by          1,000.00
  Earned on the scale                  0.00
  Final award                          0.00
  Advance                          1,200.00
  Balance to reclaim              -1,200.00

TEAM Day shift: verified saving 4,000.00
         Final award    Balance
  Ana           0.00    -800.00
  Bert          0.00    -400.00
  Total         0.00  -1,200.00
