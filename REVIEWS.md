# Reviews

## 2027-01-09, at f97fd50
I found one bug. The program wasn't changed.

I ran the built command on the minimum's edges, on odd names, dates and numbers, on input that was cut short or given twice, and on its own output. Then 30,000 random plants, with many ties: none panicked, and none went wrong when its records were shuffled, its volume or prices changed, or its minimum raised. Large plants took seconds: 10 for 40 steps and 50 ideas, and 32 for 400 ideas with setups at low output. I found nothing wrong with the minimum itself.

### Bug: an earlier idea's harm is charged to a later idea at another step
It happens when the earlier idea does harm at one step and has lost its saving at a second, and later ideas name both steps.

    {"scale": {"bands": [{"above": 0, "percent": 10}], "minimum_saving": 5000},
     "teams": [{"name": "a", "members": [{"name": "Ana"}]}, {"name": "b", "members": [{"name": "Bert"}]}, {"name": "c", "members": [{"name": "Chen"}]}],
     "processes": [{"name": "rings",
      "steps": [{"name": "turning", "machine_hour_price": 100}, {"name": "grinding", "machine_hour_price": 100}],
      "baseline": {"from": "2025-01-01", "to": "2025-12-31", "good_pieces": 120000, "steps": {"turning": {"scrapped": 0, "machine_hours": 1200}, "grinding": {"scrapped": 0, "machine_hours": 1200}}},
      "output": [
       {"from": "2026-01-01", "to": "2026-06-30", "good_pieces": 60000, "steps": {"turning": {"scrapped": 0, "machine_hours": 640}, "grinding": {"scrapped": 0, "machine_hours": 500}}},
       {"from": "2026-07-01", "to": "2026-12-31", "good_pieces": 60000, "steps": {"turning": {"scrapped": 0, "machine_hours": 640}, "grinding": {"scrapped": 0, "machine_hours": 600}}},
       {"from": "2027-01-01", "to": "2027-06-30", "good_pieces": 60000, "steps": {"turning": {"scrapped": 0, "machine_hours": 640}, "grinding": {"scrapped": 0, "machine_hours": 440}}}],
      "ideas": [
       {"name": "A", "team": "a", "changes": {"turning": {}, "grinding": {}}, "adopted": "2026-01-01", "forecast_pieces": 120000, "advance": 600},
       {"name": "B", "team": "b", "changes": {"turning": {}}, "adopted": "2026-07-01", "forecast_pieces": 120000, "advance": 600},
       {"name": "C", "team": "c", "changes": {"grinding": {}}, "adopted": "2026-07-01", "forecast_pieces": 120000, "advance": 600}]}]}

A loses 4,000.00 at turning in every half year, and B changes nothing there. A saves 10,000.00 at grinding at first, but from July to December 2026 grinding runs exactly at its baseline.

| | A, July to December | C, July to December | A's award year | C's award year | A's final award | C's final award |
|-|-|-|-|-|-|-|
| Right | -4,000.00 | 0.00 | 2,000.00 | 6,000.00 | 0.00 | 600.00 |
| The program | 0.00 | -4,000.00 | 6,000.00 | 2,000.00 | 600.00 | 0.00 |

So the wrong team is paid, and A is paid on 6,000.00 for a year in which the whole process saved 2,000.00. With B left out, the program gives the right row.

Why that row is right: NOTES.md says that an earlier idea keeps its cut "as far as the figures still show it", and that "its own harm at one step is still set against what it keeps at another". README.md says that the newest idea neither gains nor loses by a step that it doesn't name. Its limit for tied steps doesn't cover this, since that needs them to "save enough between them", and here they lose 4,000.00.

It also happens with a third step, honing, that only A names, and there A keeps its whole lost saving. Give honing the same baseline and price, and 560 hours in both halves of 2026. Give turning 660 in both, and grinding 550 and then 600. For July to December, A should get -2,000.00 and C 0.00, as they do without B. They get 3,000.00 and -5,000.00, so A's award is 600.00 on a year that saved 1,000.00.

### For the owner to decide
These follow the rules and limits in README.md or NOTES.md, but each can cost a team or the plant an award. I ran them all. Unless a case says otherwise, it's examples/minimum.json: 0.01 hours a piece at 100.00 an hour, a scale of 10%, a minimum of 5,000.00, a forecast of 120,000 and an advance of 1,200.00.

An advance is lost to low output:
1. **Daily records with idle weekends weaken the protection,** though README.md advises shorter records. The forecast is 130,500, or 500 each weekday of 2026, the advance 600.00 and the minimum 6,000.00. The idea saves nothing until July, and then 0.10 a piece, so it earns 660.00 at the forecast. If weekdays from July make only 360, it keeps all 600.00 with monthly records, and nothing with daily ones. With no minimum, daily records cost it 46.41. Only the weekends count as short, and they're valued at the year's average. This is the nearest to breaking SPEC.md's rule.

An idea that's short keeps its advance (see the open question in NOTES.md):

2. **At low output.** 4,000.00 saved on half the forecast keeps 800.00, though the ticket says that a short idea's advance is reclaimed.
3. **By one tiny record.** An idea that loses 100.00 a month for eleven months keeps 787.55, if December has 10 pieces and no machine hours. One whose only saving is 100.00 on one setup keeps 1,000.00, if that was in a December of 100 pieces.
4. **By rounding, though the plant made its forecast.** The baseline, the forecast and 2026's one record each have 120 pieces, 2026 has 1,100 hours, and the idea is withdrawn on 1 July. It's 41.09 short, but is counted as making 59 of 60 pieces, and keeps 504.30.
5. **In an idle year.** It keeps all 1,200.00. With one good piece that saved nothing, or one scrapped piece, it keeps nothing.

One team gets another's saving:

6. **An idea that beds in can lose everything.** It saves nothing in January and 1,000.00 a month after that, and earns 1,100.00. If an idea that does nothing joins its step on 1 February, it gets 0.00 and the newcomer 1,200.00.
7. **A forecast can take a saving.** Of two ideas adopted on one day, with 10,000.00 saved, the first listed gets it all if it forecast 10%, whichever made it.
8. **A withdrawal inside a yearly record passes a saving on.** If that first idea is withdrawn on 1 July, it's left with 4,958.91 and no award, and the second earns 504.11.
9. **A later idea's harm can cancel an earlier one's award.** An idea saves 3,000.00 each half year. If a later one loses as much at its step from July, the first gets nothing, and the later one shows no loss.
10. **Mending harm pays less if a third idea is adopted elsewhere.** Each half year, A loses 15,000.00 at turning to save 10,000.00 at grinding. B then mends turning, and earns 3,000.00. If an idea that does nothing names grinding, B earns 2,000.00. README.md's limit for tied steps allows that, but NOTES.md says that A goes on bearing such harm.

An award doesn't match what the idea saved:

11. **A ruined lot can vanish.** An idea saves 1,000.00 a month, but June's 10,000 pieces are all scrapped at its step, the second of two. Its year is -28,000.00. If another idea is tried at the first step for just that month, it's 11,000.00, and it keeps its whole advance.
12. **Scrap at a step that isn't named is free, and so is drift before adoption.** An idea earns 1,000.00 while scrap at the next step raises the actual cost by 37,000.00. One that does nothing earns 1,000.00, if its step was already 100 hours a year faster.
13. **A mid-record adoption can miss the minimum.** An idea that's adopted on 1 July saves 8,000.00 a year, and the minimum is 7,000.00. Yearly records give it 5,983.56 and no award. With 2026 split at that date, it gets 800.01.
14. **Planning can miss it too, with the forecast made.** An idea that takes an hour off each of 120 setups gets nothing if the planners make 40. Nor does one that saves 0.10 a piece from July, if only 30,000 of the 120,000 pieces are made then.

## 2027-01-09, second review, at a9164d4
I found one more bug. The program wasn't changed, so the bug above is still there too.

I looked where the first review didn't:
- **Ideas that do harm, or are withdrawn, beside later ones,** worked out by hand. That gave the bug and most of the list below.
- **20,000 random plants with tied steps and heavy scrap,** each run again in six forms: with setups at the baseline's time, half the output, monthly records for quarterly ones, an extra free step, prices 10,000 times as high, and a baseline 7 times as large. Scaled back, no idea's saving moved by more than 0.30, which I allowed for rounding.
- **Input and output.** Repeated keys, nulls, misspelled fields, other encodings, the largest shares, the years 1 and 9999, links, pipes and a closed output were all read rightly or refused.
- **The library by itself.** Copied into a new project, it runs the demo, and its claims are proved there.
- **Other large shapes,** with every advance at stake and four runs at once. 3,000 processes and 5,000 teams took 10 seconds, 30 years of daily records 2, and 100 steps 4. The slowest was 90, for 50 ideas that each name all of 40 steps, with setups and daily records. I don't count that as a real plant.

### Bug: harm that's mended at one step is taken off at another, and the mending is paid for
It happens when an earlier idea does harm at two steps, later ideas name both, and the harm ends only at the one further down the line. The first review's bug needs the earlier idea to have lost a saving. Here it never had one.

    {"scale": {"bands": [{"above": 0, "percent": 10}]},
     "teams": [{"name": "a", "members": [{"name": "Ana"}]}, {"name": "b", "members": [{"name": "Bert"}]}, {"name": "c", "members": [{"name": "Chen"}]}],
     "processes": [{"name": "rings",
      "steps": [{"name": "turning", "machine_hour_price": 100}, {"name": "grinding", "machine_hour_price": 100}],
      "baseline": {"from": "2025-01-01", "to": "2025-12-31", "good_pieces": 120000, "steps": {"turning": {"scrapped": 0, "machine_hours": 1200}, "grinding": {"scrapped": 0, "machine_hours": 1200}}},
      "output": [
       {"from": "2026-01-01", "to": "2026-06-30", "good_pieces": 60000, "steps": {"turning": {"scrapped": 0, "machine_hours": 700}, "grinding": {"scrapped": 0, "machine_hours": 700}}},
       {"from": "2026-07-01", "to": "2026-12-31", "good_pieces": 60000, "steps": {"turning": {"scrapped": 0, "machine_hours": 700}, "grinding": {"scrapped": 0, "machine_hours": 600}}},
       {"from": "2027-01-01", "to": "2027-06-30", "good_pieces": 60000, "steps": {"turning": {"scrapped": 0, "machine_hours": 700}, "grinding": {"scrapped": 0, "machine_hours": 600}}}],
      "ideas": [
       {"name": "A", "team": "a", "changes": {"turning": {}, "grinding": {}}, "adopted": "2026-01-01", "forecast_pieces": 120000, "advance": 600},
       {"name": "B", "team": "b", "changes": {"turning": {}}, "adopted": "2026-07-01", "forecast_pieces": 120000, "advance": 600},
       {"name": "C", "team": "c", "changes": {"grinding": {}}, "adopted": "2026-07-01", "forecast_pieces": 120000, "advance": 600}]}]}

A loses 10,000.00 at each step in its first half year. From July, grinding is back at its baseline, and turning stays just as A left it. No step ever beats its baseline.

| | B's award year | C's award year | C's final award |
|-|-|-|-|
| Right | 0.00 | 0.00 | 0.00 |
| The program | -20,000.00 | 20,000.00 | 2,000.00 |

So C is paid 2,000.00 on a process that lost 40,000.00 and saved nothing anywhere, and B is charged with A's harm. The program gives 0.00 to the one that's left if B or C is left out. It gives the right row if `steps` lists grinding first, though with no scrap the order changes no cost.

It can cost a real award too. Give turning 540 hours in 2027, so that B saves 6,000.00 there. B should get 600.00 and C nothing, as they do with grinding listed first. B gets nothing, and C 1,000.00.

Why that row is right: NOTES.md says that "undoing an earlier idea's harm isn't a saving, unless that harm bought a saving at another step", and this harm bought nothing. README.md says that the newest idea neither gains nor loses by a step that it doesn't name. Its limit for tied steps lets A go on bearing harm if the steps "lose enough", or be relieved of it if they "save enough". Here A gets both at once, while the two steps lose exactly the 10,000.00 a half year that A is charged, so there's nothing to make up.

### For the owner to decide
These follow the rules in README.md or NOTES.md, and aren't in the first list. I ran them all, on the plant above with no minimum: a step takes 0.01 hours a piece at 100.00 an hour, 10,000 pieces are made a month, and the scale pays 10%. A is adopted on 1 January 2026, unless a case says otherwise.

An idea that does nothing is paid:

15. **One bad first month can become a later idea's saving for good.** A names both steps, and saves 1,000.00 a month at grinding. In January alone, it loses 3,000.00 at turning. By itself it earns 900.00. If an idea that does nothing joins turning on 1 February, A's year is -24,000.00, and the newcomer gets 3,600.00, although the process saved 9,000.00 in 2026.
16. **Harm at another step can pay it.** A names both steps, and its loss of 10,000.00 at turning ends in July, when B joins turning and C grinding. If C loses as much at grinding, B gets 2,000.00, though no step ever beats its baseline. This is README.md's limit for tied steps.
17. **Cuts are kept as amounts, and not as percentages.** A halves a step's time, and B halves it again from July. A year after its adoption, A is withdrawn, so B now saves twice as much. An idea that does nothing, adopted that day, takes the difference and earns 3,000.00.

An idea that works isn't paid:

18. **An idle month can cost a steady idea its whole advance.** A saves 1,000.00 a month and gives no forecast percentage, and an idea that does nothing joins its step on 1 February. A keeps its advance of 1,200.00. If the plant stands idle in January, A is never measured and keeps nothing, and the other gets 1,200.00. This comes close to breaking SPEC.md's rule on low output. Forecasting the 10% prevents it, but that field is optional.
19. **So can adoption a day later.** With that plant busy and monthly records, A is never measured if it's adopted on 2 January. It gets 93.68, and the other 1,200.00.
20. **A real saving can vanish into an earlier idea's harm.** A loses 10,000.00 each half year, and B saves 8,000.00 at the same step from July. B gets nothing, but 1,600.00 if A is withdrawn that day.
21. **Naming one more step can cost the whole award.** A loses 10,000.00 each half year at turning, and B saves as much at grinding from July. B gets 2,000.00 if it names only grinding, and nothing if it names turning too. NOTES.md advises naming each step that an idea may affect.

A small thing decides an award, with no warning:

22. **1.00 at another step.** A names both steps and loses 10,000.00 each half year at turning, which B mends from July. B gets nothing if grinding runs at its baseline, and 2,000.00 if it's 0.01 hours a half year faster. Real figures vary by more than that.
23. **A figure that's missing.** If `machine_hour_price` is left out, an idea that forecasts and makes a 10% cut in time saves 0.00, and its advance is reclaimed. If a half year has 60,000 pieces and 0 machine hours, an idea that does nothing earns 6,000.00.
24. **A new name.** An idea that's withdrawn on its anniversary, and entered again under another name, earns its 1,200.00 a second time.
