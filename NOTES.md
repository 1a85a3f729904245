# Notes

## Open questions for the owner
SPEC.md leaves these open. Each says what the program does today.

1. **May an advance be reclaimed for other reasons?** Yes: if the idea was withdrawn, or saved too little on each piece, the part that it wouldn't have earned even at the forecast output is taken back. The pieces that weren't made are assumed to save what the others did on average.
2. **What does an earlier idea keep when a later one changes the same step?** The cut that it was measured to make before then, as far as the step still shows it. So if the step slips back, the later idea loses its credit first, and then the earlier one. An idea that was never measured by itself keeps its forecast cut instead.
3. **Does an idea answer for steps that it doesn't name?** No. It answers for both scrap and machine time at the steps that it names, and changes elsewhere are nobody's. If an idea may cause scrap further down the line, name that step too.
4. **What if a step had already drifted from its baseline when its first idea was adopted?** The idea is measured against the baseline, so from its adoption on, the drift counts for it or against it.
5. **What if an idea is adopted or withdrawn in the middle of an output record?** The record is shared out evenly over its days. To measure it exactly, split the record at that date.

## Rules that must always hold
1. The savings credited to the ideas on one process add up exactly to its verified saving.
2. An idea earns nothing before its adoption or after its withdrawal.
3. An advance is never reclaimed merely because the plant produced less than forecast.
4. Nobody gains or loses a saving because volume or material prices moved.
5. A later idea never takes the saving that an earlier one was measured to make.
6. The members' portions add up exactly to their team's award, and each is fair to the cent.
