# Notes

## Open questions for the owner
Each says what the program does today.

1. **Should the missing pieces also count in how ideas divide a step's saving?** They don't, since credits go by the real pieces. So slow months can still cost one of the ideas some of its advance, as README.md's limits say. Take an idea that saves 0.05 a piece in its first quarter and 0.15 in its second, before another joins it at that step. At the forecast it's due 60.08 on an advance of 3,600.00. If that second quarter makes a quarter of its share, it keeps a smaller cut from then on, and 493.74 is reclaimed.
2. **Should a record be measured by itself, to value its missing pieces?** It is, with earlier ideas keeping the same cuts as in those days' credits. Good and bad records don't cancel out first, as they do in a credit. So short, uneven records favor the later idea, which may keep some of its advance although it's credited with nothing.
3. **Should good and bad months cancel out across another idea's dates?** They don't. Ideas are separated afresh after each adoption, withdrawal or anniversary on the process, even one at another step. Take an idea that's measured to save 200.00 a month, before a second joins it, and the step saves 280.00 and then 120.00. The first gets all 400.00. If a third idea is adopted elsewhere between those two months, 80.00 of that goes to the second instead, which strains rule 5.
5. **Who bears a lot that was wholly scrapped?** The ideas at its step do, unless no good piece was finished between two adoptions, withdrawals or anniversaries. Then nobody does. So a month's trial of an idea at another step can double a saving, from 400.00 to 800.00. Instead, the newest idea at the step could bear it.
7. **Should an earlier idea keep its latest cut, rather than its average?** It keeps the average. If it saves nothing in its first month and 400.00 in its second, it keeps 200.00 a month once another joins it, and the other gets 200.00 for doing nothing. An idea that had faded takes a later one's saving in the same way. The latest cut would rest on fewer pieces.
8. **Should a record have to be split where an idea comes or goes?** It's shared out evenly over its days, as you accepted. So an idea that's adopted in the middle of a yearly record is credited with only half of what it saved there. One that's withdrawn in the middle of a record leaves half of what it saved there to a later idea at its step, which strains rules 2 and 5. Instead, such a record could be refused.

## Rules that must always hold
1. The savings credited to the ideas on one process add up exactly to its verified saving.
2. An idea earns nothing before its adoption or after its withdrawal.
3. An advance is never reclaimed merely because the plant produced less than forecast, whichever months were slow, within the limits that README.md gives.
4. Nobody gains or loses a saving because volume or material prices moved.
5. A later idea never takes the saving that an earlier one was measured to make. Nor does it cost an earlier one the saving that the earlier one's own steps still show, whichever steps the later one names.
6. The members' portions add up exactly to their team's award, and each is fair to the cent.
7. Low output never lifts an award above its advance, or above the cap.

## Other rules
- An advance may be reclaimed if the idea was withdrawn, or saved too little on each piece. What's taken back is the part that it wouldn't have earned even with the missing pieces, which README.md says how to value.
- When a later idea changes the same step, an earlier one keeps the cut that it was measured to make before then, as far as the figures still show it. So if the step slips back, the later idea loses its credit first, and then the earlier one. An idea that was never measured as the newest at its step keeps up to its forecast cut instead.
- An earlier idea keeps at least as much of its cut as its own steps still show, each judged by itself, up to the whole cut. At one step, scrap and machine time count together, and a scrapped piece is valued as the idea leaves the steps before it. Its own harm at one step is still set against what it keeps at another.
- Its steps are also judged together with those that later ideas tie to them, by naming several. That may let it keep more, but never less. So an idea that has faded keeps its cut while the other steps save enough, at the cost of the newest idea at its own step.
- A saving that an earlier idea gives up comes off at its own steps that no longer show it, upstream first, and no more at a step than its cut there. Any harm beyond that falls on the later ideas at the step that did worse.
- An idea answers for both scrap and machine time at the steps that it names, and changes elsewhere are nobody's. If an idea may cause scrap further down the line, name that step too.
- An idea is measured against the baseline. If a step had already drifted when its first idea was adopted, the drift counts for that idea or against it from then on.
- If an idea is adopted or withdrawn in the middle of an output record, the record is shared out evenly over its days. To measure it exactly, split the record at that date.
- All machine time is taken to vary with the pieces. So record running hours, since fixed hours in a slow year would look like a slower machine.
- Ideas that were adopted on the same day take their turns in the order they're listed.
- An idea's measured cut is the average, by pieces, over the records in which it was the newest idea at the step. A record in which an idea came or went at that step is left out of the average. An idea that was withdrawn on the day of its adoption was never in use, so it leaves no record out.
- Ideas are separated afresh after each adoption, withdrawal or anniversary on the process. That leaves out an anniversary that comes after a withdrawal, and the dates of an idea that was never in use.
- A credit can be negative. A loss lowers that idea's saving for the year, but never makes an award negative, and isn't set against the team's other ideas.
- Undoing an earlier idea's harm isn't a saving, unless that harm bought a saving at another step. Then the earlier idea goes on bearing it.
- After its award year, an idea is still credited, so that its saving doesn't pass to a later one, but it earns no more award.
- The award year of an idea adopted on 29 February ends on 27 February.
- A withdrawn idea is settled at the end of its year, like any other. Its forecast output is scaled down to the days it was in use.
- In counting the missing pieces, the forecast is rounded up to a whole piece, and the pieces made are rounded down.
- If pieces were forecast, and less than one good piece was counted in an idea's award year, it keeps its days' share of the advance, up to the cap, or nothing if it ruined a lot. README.md has the exact rule. If none were forecast, or it was withdrawn on the day of its adoption, it gets only what it earned.
- If no good piece was finished between two adoptions, withdrawals or anniversaries, the cost of those days is nobody's loss.
- The scale and its cap apply to each idea by itself. A team's balance nets what's due on some ideas against what's reclaimed on others, and leaves out those that aren't settled.
- A final award and a balance are each divided by shares. Spare cents go to whoever lost the most by rounding, and then to whoever is listed first.
- An idea belongs to one process. It can't be adopted before the baseline has ended, or before the first output record.
- Names of teams, processes and ideas must each be distinct, as must a team's members and a process's steps, ignoring case and outer spaces. A reference to a team or a step is spelled exactly.
- Money has two decimal places, as do percentages. Prices and hours have six. An unknown field is refused.
