PROCESS Outer rings: verified saving 3,000.00

  Baseline cost for the same days  207,431.69
  Change in volume                 -51,431.69
  Change in material prices              0.00
  Ideas                             -3,000.00
  Other changes                          0.00
  Actual cost                      153,000.00

IDEA Dress the wheel more often (Day shift), adopted 2025-01-01
  Saved 2025-01-01 to 2025-12-31  3,000.00
  Verified saving                 3,000.00
  Of that, by 2025-12-31          3,000.00
  Earned on the scale               600.00
  Final award                       600.00
  Advance                           400.00
  Balance due                       200.00

TEAM Day shift: verified saving 3,000.00
         Final award  Balance
  Ana         300.00   100.00
  Bert        300.00   100.00
  Total       600.00   200.00
