PROCESS 6204 inner ring: verified saving 11,700.00

  Baseline cost for the same days  240,000.00
  Change in volume                 -72,000.00
  Change in lot sizes                3,200.00
  Change in material prices              0.00
  Ideas                            -11,700.00
  Other changes                          0.00
  Actual cost                      159,500.00

IDEA Preset the wheel (Toolroom), adopted 2026-01-01
  Saved 2026-01-01 to 2026-12-31                    11,700.00
  Verified saving                                   11,700.00
  Of that, by 2026-12-31                            11,700.00
  Of that year, on setups                           11,000.00
  Earned on the scale                                1,170.00
  Kept, as the plant made 84,000 of 120,000 pieces     270.00
  Final award                                        1,440.00
  Advance                                            1,440.00
  Balance due                                            0.00

TEAM Toolroom: verified saving 11,700.00
         Final award  Balance
  Femi        720.00     0.00
  Greta       720.00     0.00
  Total     1,440.00     0.00
