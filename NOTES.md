# Notes

## Rules that must always hold
1. The savings credited to the ideas on one process add up exactly to its verified saving, setups included.
2. An idea earns nothing before its adoption or after its withdrawal.
3. An advance is never reclaimed merely because the plant produced less than forecast, in fewer lots or in smaller ones, whichever months were slow, and even if that leaves it below the minimum, within the limits that RULES.md gives.
4. Nobody gains or loses a saving because volume or material prices moved.
5. A later idea never takes the saving that an earlier one was measured to make. Nor does it cost an earlier one the saving that the earlier one's own steps still show, whichever steps the later one names.
6. The members' portions add up exactly to their team's award, and each is fair to the cent.
7. Low output never lifts an award above its advance, or above the cap.
8. The number of setups changes no saving or award, beyond rounding, so long as each takes the baseline's time and no idea forecasts less.
9. A minimum changes no saving, and no award of an idea that reaches it.
10. Raising the minimum never raises an award.
11. A later idea is never charged with harm that an earlier one was measured to do.
12. No idea is credited with a saving while no step does better than its baseline.

RULES.md gives the limits of these rules.

## Sharing a step
An idea's cut at a step has three parts: scrap, machine time, and hours for each setup. The first two are averaged by pieces, and the third by setups, over the records in which it was [measured there](RULES.md#the-input). Its forecast stands in for any part that hasn't been measured yet. A cut that raises the cost is harm.

Where later ideas name its steps too, an idea keeps a share of its cut, and they get the rest. So if a step slips back, the later idea loses its credit first. At one step the three parts count together, and a scrapped piece is valued as the idea leaves the steps before it. Its harm at one step is set against what it keeps at another. The share is worked out in this order:
1. **It bears the harm that each step still shows.** Each step is judged by itself, with the scrap downstream as the idea found it. No other step's figures relieve it of that harm.
2. **It keeps the savings that the figures bear out.** With only one step to go by, it keeps just what that shows. Otherwise its steps are judged together with those that later ideas tie to them, by naming several. It keeps its savings as far as those steps save between them, apart from the harm in 1. What it gives up comes off at its own steps that no longer show it, upstream first, and no more at a step than its cut there. Any harm beyond that falls on the later ideas at the step that did worse. Here a step's pieces are weighed against its setups with the idea's own cut in scrap downstream.
3. **It pays for its mended harm out of any saving that it has left** for those days. That much counts for the later ideas at the step, upstream first, and mending any more is no saving. But if the same later ideas name every step that it shares, it pays only out of what it has beyond its whole cut. So if A loses 4,000.00 at turning to save 10,000.00 at grinding, and B names both and moves 4,000.00 back to grinding, A keeps its 6,000.00.
4. **Its share stays between two bounds.** It has no saving beyond its whole cut. Up to that, it keeps at least the savings that its steps show, each judged by itself as in 1, less all of its harm.

## Other rules
- If several ideas need a forecast cut, only the first such idea and step are named. Any share of a record's good pieces counts toward that refusal.
- All machine time is taken to vary with the pieces. So record running hours, and setups apart from them, since fixed hours in a slow year would look like a slower machine.
- A setup is costed at its step's machine-hour price. A scrapped piece takes no setup cost with it.
- An idea belongs to one process. It can't be adopted before the baseline has ended, or before the first output record.
- Ideas that were adopted on the same day take their turns in the order they're listed.
- An idea that was withdrawn on the day of its adoption was never in use. So its dates leave no record out of a measurement, and ideas aren't separated afresh at them. Nor are they at an anniversary that comes after a withdrawal.
- A credit can be negative. A loss lowers that idea's saving for the year, but never makes an award negative, and isn't set against the team's other ideas.
- After its award year, an idea is still credited, so that its saving doesn't pass to a later one, but it earns no more award.
- The award year of an idea adopted on 29 February ends on 27 February.
- A withdrawn idea is settled at the end of its year, like any other, with its forecast scaled down to the days it was in use. An idea that was never in use, or had no pieces forecast, gets only what it earned.
- A team's balance nets what's due on some ideas against what's reclaimed on others, and leaves out those that aren't settled.
- A final award and a balance are each divided by shares. Spare cents go to whoever lost the most by rounding, and then to whoever is listed first.
- The cost table's change in volume keeps the baseline's setups for each good piece. Its change in lot sizes is the cost of the setups made beyond that number, or short of it, at the baseline's hours and price.
- An award year's saving on setups is rounded to the cent once, while its whole saving is a sum of rounded credits. So the two can differ by a few cents even if it was all on setups.
- Names of teams, processes and ideas must each be distinct, as must a team's members and a process's steps, ignoring case and outer spaces. A reference to a team or a step is spelled exactly.
- Money has two decimal places, as do percentages. Prices and hours have six. An unknown field is refused.
