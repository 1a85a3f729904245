# The rules and their limits
This page describes the input, says how an award is worked out, and gives the limits of each rule. [README.md](README.md) shows how to run the program, and says what's proved. [NOTES.md](NOTES.md) has the rules that must always hold, and the details that this page leaves out.

## The input
Between them, [examples/bearings.json](examples/bearings.json), [examples/setups.json](examples/setups.json) and [examples/minimum.json](examples/minimum.json) have every field. Those in brackets may be left out.

| Part | Fields |
|-|-|
| plant | `scale`, `teams`, `processes` |
| scale | `bands`, each paying its `percent` on the part of a saving `above` its start and below the next; [`cap`], on one idea's award; [`minimum_saving`], for one idea to earn anything |
| team | `name`; `members`, each with a `name` and [`shares`], which is 1 by default |
| process | `name`; `steps`, in the order a piece goes through them; `baseline`, a record; [`output`], more records; [`ideas`] |
| step | `name`, and the baseline's prices: [`material_price`] for what this step adds to one piece, and [`machine_hour_price`] |
| record | `from` and `to`, both included; `good_pieces` finished; `steps`, with each step's `scrapped` pieces and `machine_hours`, and its [`setups`] and their total [`setup_hours`]; in output, [`material_prices`] actually paid, by step |
| idea | `name`; `team`; `changes`, with the forecast [`scrap_cut_percent`], [`time_cut_percent`] and [`setup_cut_percent`] at each step that it changes; `adopted`, its first day in use; [`withdrawn`], its first day out of use; `forecast_pieces` for its first year; the `advance` paid |

A record covers the lots that were finished on its days, so it has no work in progress. Output records come after the baseline, and have no gaps or overlaps. For idle days, give one with 0 good pieces and no `steps`.

Setup hours aren't part of `machine_hours`. A step gives both `setups` and `setup_hours`, or neither if it had none. Setup hours above 0 need a setup, and a setup in the output needs one at that step in the baseline.

A forecast cut is needed where the records can't show whose saving it was. An idea is measured at a step on the good pieces made while it's the newest there, leaving out any record in the middle of which an idea came or went at that step. The plant is refused, naming the idea and the step, if all of these are true of an idea:
- Its advance is above 0.
- It forecasts no cut above 0, of any kind, at any step.
- In its award year, good pieces are made while it shares a step with a later idea, before its scrap and machine time have been measured there.

## How an award is worked out
1. **Volume and prices are removed.** The actual good pieces are costed twice at the baseline's prices: with the baseline's scrap and machine time for each piece, and with the actual ones at the steps where an idea was in use. The setups that were made are costed twice too, at the baseline's hours for each and at the actual hours. The difference is the process's verified saving.
2. **Ideas are credited in order of adoption.** Each gets what it took off the cost of the process as the earlier ones left it. Where two changed the same step, the earlier keeps the cut that it was measured to make before the later one came, as far as the figures still bear it out, and the later gets the rest. The earlier one also bears its own measured harm. [NOTES.md](NOTES.md#sharing-a-step) gives that rule in full.
3. **The scale is applied** to what an idea saved in the year from its adoption. Below the scale's minimum, it earns nothing. It's settled once the records reach the end of that year.
4. **The advance is trued up.** If the award is below the advance, the difference is reclaimed, except for what the idea would have earned had the plant made its forecast (see below). Then the award and the balance are divided by the members' shares.

## A minimum saving
Monthly figures vary, so an idea that does nothing can still show a small saving. To pay nothing for that, give the scale a `minimum_saving`. It's an amount of money, like the cap. Leaving it out, or giving 0, means there's none.

An idea whose saving in its award year is below the minimum earns nothing, and its advance is reclaimed, unless low output protects it. One that saves the minimum or more is settled as if there were none, with nothing deducted. The minimum applies to each idea by itself, and not to a team's total. It isn't scaled down for a withdrawn idea, and an idea isn't judged until it's settled.

In [examples/minimum.json](examples/minimum.json), the scale pays 10% and the minimum is 5,000.00. [The report](examples/minimum.txt) has:

    Of that, by 2026-12-31           4,000.00
    Short of the minimum by          1,000.00
    Earned on the scale                  0.00
    Final award                          0.00
    Advance                          1,200.00
    Balance to reclaim              -1,200.00

The report has that line only for a settled idea that's short. In the JSON, every settlement has it as `short_of_minimum`, which is 0.00 if the idea isn't short or there's no minimum, even for a loss. It always goes by the real saving.

**Low output still doesn't cost a team its advance.** An idea that's short earns nothing, but keeps as much of its advance as it would have earned [at the forecast](#when-output-is-low), where the same minimum applies. Had the idea above saved its 4,000.00 on half the forecast pieces, it would be shown as short by 1,000.00, and keep 800.00. Had it saved 2,000.00 on them, it would keep nothing. These are the limits:
- **A chance saving is scaled up like a real one.** So at low output, an idea that does nothing can still keep some or all of its advance, though it's never due a balance while it's short. One tiny record that shows a saving can be enough.
- **Rounding can count as low output.** A withdrawn idea can be counted one piece short although the plant was on plan. On very few pieces, that can lift it to the minimum and protect its advance.
- **With no good piece, the minimum doesn't change what's kept of the advance.** Nothing shows whether the idea would have reached it, so [that rule](#when-no-good-piece-was-made) gives it its days' share.
- **Near the minimum, a cent decides the whole award.** So any limit below that moves a saving a little, even rounding, can cost or gain a team all of it.

## Setups
In [examples/setups.json](examples/setups.json), a machine hour costs 100.00, and an idea shortens the setups at grinding. The baseline has 120,000 good pieces, and the next year has 84,000:

    "grinding": {"scrapped": 0, "machine_hours": 960, "setups": 120, "setup_hours": 240}
    "grinding": {"scrapped": 0, "machine_hours": 665, "setups": 100, "setup_hours": 90}

The 100 setups would have taken 200 hours at the baseline, so they saved 11,000.00. At the baseline's lot size, 84 would have done, and the other 16 are the change in lot sizes. [The report](examples/setups.txt) begins:

    PROCESS 6204 inner ring: verified saving 11,700.00

      Baseline cost for the same days  240,000.00
      Change in volume                 -72,000.00
      Change in lot sizes                3,200.00
      Change in material prices              0.00
      Ideas                            -11,700.00
      Other changes                          0.00
      Actual cost                      159,500.00

    IDEA Preset the wheel (Toolroom), adopted 2026-01-01
      Saved 2026-01-01 to 2026-12-31                    11,700.00
      Verified saving                                   11,700.00
      Of that, by 2026-12-31                            11,700.00
      Of that year, on setups                           11,000.00

The lines for lot sizes and setups are shown for a process whose baseline has a setup. The JSON always has them, as `lot_sizes` and `setup_saving`.

The number of setups changes no saving or award, beyond rounding, so long as each takes the baseline's time and no idea forecasts less. These are the limits:
- **Making fewer setups saves nothing,** even if an idea made that possible. It's the planners' choice, like volume.
- **A saving or a loss on setups goes by the setups that were made.** An idea that halves them earns 1,200.00 on 120, and 600.00 on 60, even if the plant made its forecast in those larger lots.
- **All of a step's setups are taken to be alike.** If the planners choose more of the long ones, that counts against the ideas at the step.
- **Setups on days that are left out count for nobody.** Those are the days with no good piece that [the first limit of the credits](#the-limits-of-the-credits) describes.
- **The part on setups is the part of the idea's credit.** Where ideas share a step, scrap, machine time and setup time count together. So if the setups slip back while a later idea speeds up the machine, the earlier one can keep its saving on setups, and the later one then shows a loss on them.

## The limits of the credits
The ideas' credits add up to the verified saving, which is the fall in cost at their steps, within this limit:
- **A wholly scrapped lot can be nobody's loss.** The ideas at its step bear it, unless no good piece was finished between two adoptions, withdrawals or anniversaries. Then those days are left out of the credits and the verified saving alike. So a month's trial of an idea at another step can double a saving, from 400.00 to 800.00.

An idea earns nothing before its adoption or after its withdrawal, within this limit:
- **A record is shared out evenly over its days,** setups included. An idea that's adopted in the middle of a yearly record is credited with only half of what it saved there, and an amount can come from the other side of such a date. To measure it exactly, split the record.

A later idea never takes an earlier one's saving, or costs it what its own steps still show, within these limits:
- **Good and bad months don't cancel out across another idea's dates.** Ideas are separated afresh after each adoption, withdrawal or anniversary on the process, even one at another step. Take an idea that's measured to save 200.00 a month, before a second joins it, and the step saves 280.00 and then 120.00. The first gets all 400.00. If a third idea is adopted elsewhere between those two months, 80.00 of that goes to the second.
- **A later idea's harm at the same step comes off the earlier one's saving first.** If it loses as much as the earlier one saves, both are credited with nothing, since the step no longer shows a saving.
- **Cuts are kept as amounts, and not as percentages.** If one idea halves a step's time and a second halves it again, the second saves twice as much once the first is withdrawn. A third that joins on that day takes the difference.
- **An earlier idea keeps its average cut, and not its latest.** If it saves nothing in its first month and 400.00 in its second, it keeps 200.00 a month once another joins it, and the other gets 200.00 for doing nothing. An idea that had faded takes a later one's saving in the same way.
- **Mending its harm can be paid for with a saving that it has lost.** Take an idea that loses 4,000.00 at turning to save 10,000.00 at grinding. Later, turning is back at its baseline and grinding saves 6,000.00. If the same later ideas name both steps, they may only have moved the cost, so it keeps 6,000.00. Otherwise it keeps 2,000.00, and the later idea at turning gets 4,000.00.
- **A withdrawal inside a record passes some saving on.** An idea that's withdrawn in the middle of one leaves half of what it saved there to a later idea at its step.

The newest idea neither gains nor loses by a step that it doesn't name, within these limits:
- **Steps that an idea ties together can make up for one another.** If they save enough between them, an earlier idea keeps a saving that its own step no longer shows, at the cost of the newest idea at that step.
- **Mended harm is paid for out of the earlier idea's savings at its other steps.** So what the mending earns rises and falls with those. It needn't be the later idea's work, either: one bad first month can be measured as an idea's harm for good, and then a newcomer that does nothing is credited with that idea's saving.
- **A step's pieces are weighed against its setups with the earlier idea's cut in scrap downstream.** If it then gives up that cut, some credit can move between it and the later ideas at the two steps. It still keeps what its own steps show.

A later idea is never charged with harm that an earlier one was measured to do, and no idea is credited with a saving while no step does better than its baseline, within these limits:
- **Harm is measured as an average, like any cut.** If it grows after a later idea has joined the step, the later one is charged with the rest. An idea that was never measured at a step is taken to do no harm there.
- **A real saving can vanish into an earlier idea's harm.** If one idea loses 10,000.00 at a step and saves nothing elsewhere, a later one that saves 8,000.00 there gets nothing, unless the first is withdrawn.
- **A step that trades scrap, machine time and setups against one another is worth more or less as the other steps change.** So even with no step better than its baseline, a little credit can move between an idea that made such a trade and the later ones.

The input is taken at its word:
- **Only the steps that an idea names count, and against the baseline.** Scrap that it causes at another step costs it nothing, so if it may cause some further down the line, name that step too. Any drift at its own steps from before its adoption counts for it or against it.
- **Of two ideas that are adopted at one step on one day, the first listed gets up to its forecast cut,** whichever of them made the saving.
- **A missing figure isn't noticed.** Without a `machine_hour_price`, a cut in time saves nothing. A record with pieces and 0 machine hours shows all of their time as saved.
- **Ideas are told apart by name.** One that's withdrawn, and entered again under another name, earns a second award.

## When output is low
The input doesn't say when the forecast pieces were due, so this is the rule:
1. The forecast is spread evenly over the award year's days in use. That gives each record its share.
2. The missing pieces are the forecast less all the pieces made in those days. The forecast is rounded up to a whole piece, and the pieces made are rounded down. With none missing, the award is just what the scale gives.
3. They belong to the records that made less than their share, in proportion to how far each fell short. Each counts for what the idea saved on a piece in that record, or for the year's average if the record has no good piece.
4. The team keeps as much of its advance as the scale gives for the real saving plus that of the missing pieces. If it would keep more with all of them counted at the year's average, it keeps that. Neither lifts an award above the advance.
5. The input doesn't say whether the missing pieces would have needed more setups either. So this is done twice, and the team keeps the larger amount: once with the saving or loss on setups counted in what each piece saved, and once with it counted only in the real saving.

So whichever months were slow, and whether the plant made fewer lots or smaller ones, no more is reclaimed than at the forecast, within these limits:
- **The forecast is taken to be even.** If more was planned for the months in which the idea did best, the rule can't know. Pieces beyond a record's share make up for missing ones, even if they saved less, and if they make up for all of them, nothing is protected. So planning alone can leave an idea short of the minimum.
- **A record is taken to be even too.** Slow weeks inside a long record can't be seen, so give shorter records while an idea is bedding in.
- **A record with no good piece shows no saving.** The year's average may be less than the idea would have saved then. With daily records, idle weekends can take all the missing pieces in this way, and protect less than monthly records would.
- **A slow record is taken at its word.** If short runs took more time or scrap for each piece, that counts against the idea, for the missing pieces too.
- **Credits aren't worked out again.** Where ideas share a step, the earlier one's cut is an average by pieces, and good and bad months cancel out before the ideas are separated. Slow months count for less in both, so they can move credit from one idea to the other, and the missing pieces don't move it back. Take an idea that saves 0.05 a piece in its first quarter and 0.15 in its second, before another joins it. At the forecast it's due 60.08 on an advance of 3,600.00, but if that second quarter makes a quarter of its share, 493.74 is reclaimed. An idea's credit can also shift a little if the scrap at other steps differs from record to record.
- **An idea that's joined before it's measured goes by its forecast cut.** An idle first month is enough for that. A wrong forecast can then cost either idea its advance: the earlier one if it's too low, and the later one if it's too high. Any cut above 0 avoids [the refusal](#the-input), even one of the wrong kind or at another step. So does being measured on pieces but on no setup, which leaves the cut in setup time to the forecast.
- **A record is measured by itself to value its missing pieces.** Earlier ideas keep the same cuts as in those days' credits, but good and bad records don't cancel out first, as they do in a credit. So short, uneven records favor the later idea at a step, which may keep some of its advance although it's credited with nothing.
- **No setups are forecast.** The missing pieces are taken to need setups at the same rate as those that were made, or none. So a team isn't protected if the lots were larger than planned and its idea saves on setups, or if there were more setups than planned and it loses on them. And if the lots were only smaller, a saving on setups is still scaled up, so the team may keep more of its advance than at the forecast.
- **One of those two ways is taken for the whole year, and for all of an idea's steps.** If the plant made fewer lots where the idea saves on setups, and smaller ones where it loses on them, neither way covers both.
- **In smaller lots, slower setups can hide an earlier idea's saving at their step.** Take an idea that saves 0.10 a piece, and from its second month shares its step with one that loses 6,000.00 on setups. At the forecast, the step still shows enough for it to earn 600.00. With half the pieces in those eleven months and the same setups, the step shows nothing, and it keeps 184.62.
- **Savings are rounded to cents,** so an award may differ by a few from the one at the forecast. If those cents decide whether the minimum is reached, it differs by the whole award.

What's earned on the scale always goes by the real saving. So a team does earn more if the plant was slow in months when its idea lost money.

### When no good piece was made
If pieces were forecast, and the award year's days in use have no good piece, there's no saving to scale up. This is the rule instead:
1. The idea keeps nothing if it ruined a lot, which is when a record that covers any of those days has no good piece, and has scrap at a step that the idea names.
2. Otherwise it keeps the advance times its days in use, divided by the days in its award year, to the nearest cent with a half rounded up. It keeps no more than the cap.
3. The final award is never below what's earned on the scale. That can matter where a record is shared out over its days, since less than one whole piece counts as none.

So an idea that stays in use through an idle year keeps its whole advance, up to the cap. These are the limits:
- **A withdrawn idea keeps only its days' share,** even if it would have earned more in those days at the forecast. One that's withdrawn after an idle January keeps 42.47 of 500.00.
- **Scrap is blamed on every idea that names the step.** One scrapped piece in a record with no good one costs the whole advance, even if that's the usual scrap, another idea caused it, or it fell on one of the record's days when the idea wasn't in use.
- **Nothing else counts against the idea.** Machine hours and setups without scrap, and scrap at steps that it doesn't name, are treated as idle days.
- **One whole good piece ends this rule.** The idea is then judged by what it saved, so it may keep more than its days' share, or nothing.

## How long it takes
Ten processes, each with 10 steps, 50 ideas and five years of daily records, take a second or two. The time grows with about the square of a process's ideas, so one with 400 takes about 12 seconds. Where output was low and some of an advance is at stake, that year's short records are measured one by one. With a dozen such ideas, the plant with ten processes takes up to twice as long, and with all of them, about 8 seconds. A high minimum puts more advances at stake. With setups at every step, a plant takes up to about twice as long.
