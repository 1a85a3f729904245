# Notes

## Rules that must always hold
1. The savings credited to the ideas on one process add up exactly to its verified saving, setups included.
2. An idea earns nothing before its adoption or after its withdrawal.
3. An advance is never reclaimed merely because the plant produced less than forecast, in fewer lots or in smaller ones, whichever months were slow, and even if that leaves it below the minimum, within the limits that README.md gives.
4. Nobody gains or loses a saving because volume or material prices moved.
5. A later idea never takes the saving that an earlier one was measured to make. Nor does it cost an earlier one the saving that the earlier one's own steps still show, whichever steps the later one names.
6. The members' portions add up exactly to their team's award, and each is fair to the cent.
7. Low output never lifts an award above its advance, or above the cap.
8. The number of setups changes no saving or award, beyond rounding, so long as each takes the baseline's time and no idea forecasts less.
9. A minimum changes no saving, and no award of an idea that reaches it.
10. Raising the minimum never raises an award.
11. A later idea is never charged with harm that an earlier one was measured to do.
12. No idea is credited with a saving while no step does better than its baseline.

README.md gives the limits of these rules.

## Sharing a step
An idea's cut at a step has three parts: scrap, machine time, and hours for each setup. The first two are averaged by pieces, and the third by setups, over the records in which it was the newest idea there. A record in which an idea came or went at that step is left out. Its forecast stands in for any part that hasn't been measured yet. A cut that raises the cost is harm.

Where later ideas name its steps too, an idea keeps a share of its cut, and they get the rest. So if a step slips back, the later idea loses its credit first. At one step the three parts count together, and a scrapped piece is valued as the idea leaves the steps before it. Its harm at one step is set against what it keeps at another. The share is worked out in this order:
1. **It bears the harm that each step still shows.** Each step is judged by itself, with the scrap downstream as the idea found it. No other step's figures relieve it of that harm.
2. **It keeps the savings that the figures bear out.** With only one step to go by, it keeps just what that shows. Otherwise its steps are judged together with those that later ideas tie to them, by naming several. It keeps its savings as far as those steps save between them, apart from the harm in 1. What it gives up comes off at its own steps that no longer show it, upstream first, and no more at a step than its cut there. Any harm beyond that falls on the later ideas at the step that did worse. Here a step's pieces are weighed against its setups with the idea's own cut in scrap downstream.
3. **It pays for its mended harm out of any saving that it has left** for those days. That much counts for the later ideas at the step, upstream first, and mending any more is no saving. But if the same later ideas name every step that it shares, it pays only out of what it has beyond its whole cut. So if A loses 4,000.00 at turning to save 10,000.00 at grinding, and B names both and moves 4,000.00 back to grinding, A keeps its 6,000.00.
4. **Its share stays between two bounds.** It has no saving beyond its whole cut. Up to that, it keeps at least the savings that its steps show, each judged by itself as in 1, less all of its harm.

## Other rules
- An advance may be reclaimed if the idea was withdrawn, or saved too little on each piece. What's taken back is the part that it wouldn't have earned even with the missing pieces, which README.md says how to value.
- An idea whose saving in its award year is below the scale's minimum earns nothing. Its advance is reclaimed, except for what rule 3 protects: at low output, the saving with the missing pieces is held to the same minimum. How far short it is always goes by the real saving.
- A minimum of 0 is no minimum, so a loss isn't short of it.
- Missing pieces are valued twice: with the saving or loss on setups counted in what each piece saved, and with it left out. The real saving includes it both times, and the team keeps the larger amount.
- Missing pieces don't count in how ideas divide a step's saving, since credits go by the real pieces. So slow months can still cost one of the ideas some of its advance.
- To value its missing pieces, a record is measured by itself, with earlier ideas keeping the same cuts as in those days' credits. Good and bad records don't cancel out first.
- A plant is refused if an idea has an advance above 0, forecasts no cut above 0 of any kind at any step, and in its award year shares a step with a later idea while good pieces are made, before its scrap and machine time have been measured there. Any share of a record's good pieces counts, and only the first such idea and step are named.
- An idea answers for scrap, machine time and setup time at the steps that it names, and changes elsewhere are nobody's. If an idea may cause scrap further down the line, name that step too.
- The setups really made are costed at the step's machine-hour price, at the baseline's hours for each and at the actual hours. So making fewer saves nothing. A scrapped piece takes no setup cost with it.
- An idea is measured against the baseline. If a step had already drifted when its first idea was adopted, the drift counts for that idea or against it from then on.
- If an idea is adopted or withdrawn in the middle of an output record, the record isn't refused, but shared out evenly over its days, setups included. To measure it exactly, split the record at that date.
- All machine time is taken to vary with the pieces. So record running hours, and setups apart from them, since fixed hours in a slow year would look like a slower machine.
- A step gives both `setups` and `setup_hours`, or neither. Setup hours above 0 need a setup, and a setup in the output needs one at that step in the baseline.
- Ideas that were adopted on the same day take their turns in the order they're listed.
- Ideas are separated afresh after each adoption, withdrawal or anniversary on the process, even one at another step, so good and bad months don't cancel out across such a date. That leaves out an anniversary that comes after a withdrawal, and the dates of an idea that was never in use.
- A credit can be negative. A loss lowers that idea's saving for the year, but never makes an award negative, and isn't set against the team's other ideas.
- After its award year, an idea is still credited, so that its saving doesn't pass to a later one, but it earns no more award.
- The award year of an idea adopted on 29 February ends on 27 February.
- A withdrawn idea is settled at the end of its year, like any other. Its forecast output is scaled down to the days it was in use, but the minimum isn't.
- In counting the missing pieces, the forecast is rounded up to a whole piece, and the pieces made are rounded down.
- If pieces were forecast, and less than one good piece was counted in an idea's award year, it keeps its days' share of the advance, up to the cap, or nothing if it ruined a lot. README.md has the exact rule. If none were forecast, or it was withdrawn on the day of its adoption, it gets only what it earned.
- A lot that was wholly scrapped is borne by the ideas at its step, unless no good piece was finished between two adoptions, withdrawals or anniversaries. Then the cost of those days, setups and all, is in nobody's credits.
- The scale, its cap and its minimum apply to each idea by itself. A team's balance nets what's due on some ideas against what's reclaimed on others, and leaves out those that aren't settled.
- A final award and a balance are each divided by shares. Spare cents go to whoever lost the most by rounding, and then to whoever is listed first.
- An idea belongs to one process. It can't be adopted before the baseline has ended, or before the first output record.
- The cost table's change in volume keeps the baseline's setups for each good piece. Its change in lot sizes is the cost of the setups made beyond that number, or short of it, at the baseline's hours and price.
- An award year's saving on setups is rounded to the cent once, while its whole saving is a sum of rounded credits. So the two can differ by a few cents even if it was all on setups.
- The report shows lot sizes, and each award year's saving on setups, only for a process whose baseline has a setup. The JSON always has them.
- Names of teams, processes and ideas must each be distinct, as must a team's members and a process's steps, ignoring case and outer spaces. A reference to a team or a step is spelled exactly.
- Money has two decimal places, as do percentages. Prices and hours have six. An unknown field is refused.
