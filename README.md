# Quiet Fan Curve

A page for someone whose computer's fan surges every few seconds. It replays a day of idle, office
and gaming work against a pair of fan curves, shows the temperatures at which the fan keeps
reversing, and prints a table for the controller.

1. Give the fan's **stall speed** and the controller's **point limit**.
2. Drag the points, move them with the arrow keys (Shift for five), or type their numbers. The fan
   speeds up along the rising curve, slows down along the falling one, and holds its speed between
   them. **Widen the gap until it's calm** looks for a falling curve for you.
3. Read the peak temperature, the time spent loud and the pink bands. **Play** or **Listen** to any
   moment, press an hour to change its load, and describe your computer at the bottom.
4. Or give a **temperature ceiling**, and **Find a quiet table** looks for both curves.
5. If your controller takes speeds only in steps of 5%, press **Round speeds to fives**.
6. Copy, download or print the table.

It's written in Stet, whose pages are experimental. It has no server, and has only been tried in
Chromium. `stet run --watch` serves it, and `stet release` writes it to site/dist. To check it, run
`stet prove --thorough` and `stet test --thorough --scripts`.

## Its limits

- **The controller takes both curves,** reads whole degrees, and draws straight lines between
  points. No other kind is modelled. The factory's curves, once widened, have 4 quick reversals
  here, 109 on one that jumps between points, and 3,791 on one that has only the rising curve.
- **The point limit counts rows,** so it's for each curve. If your controller counts both curves
  together, give half its limit.
- **A browser that crashes may lose the last minute's edits.**

## What it warns of

The ceiling is a whole number from 60 to 95 °C. It starts at 90, also in a setup that was saved
without one. The chart marks it, and changing it moves no point.

The report's headline is the first of these that fits the day, and only the last has a green tick.

| The day has | Headline |
|-|-|
| a second at 100 °C | The chip overheats |
| a reading above the ceiling | The chip goes above your ceiling |
| a band | The fan hunts in 2 bands |
| six or more starts in an hour of the clock | The fan keeps starting and stopping |
| none of those | The fan doesn't hunt |

Whatever the headline, any bands are listed, and Widen is offered for them.

- **A table may overheat,** and no edit is refused for that. Even a lower point limit can raise the
  peak. The report and the table say "Too hot", on paper too. Copy and Download give that warning as
  a notice, and the CSV itself holds only the table.
- **A table may go above the ceiling.** All the same places say for how long, unless it's "Too hot".
- **The line from an entry that's off to the next may cross the stall zone.** The replay takes the
  fan to be stopped there, but a real one may twitch or hum. The report and the table, on paper too,
  say how long it's asked for more than off and less than its stall speed.
- **Slow cycling makes no band,** and Widen doesn't avoid it. A *start* is a second in which the fan
  turns, after one in which it was stopped, so the day's first second is never one. The report
  counts any starts, and when they take the headline, it suggests keeping the fan turning.
- **Calm may cost noise.** Widen takes the narrowest gap that leaves no band. If the time spent
  loud, as it's shown, goes up, the notice is a warning and gives both times. It's also a warning
  if the result has no tick, and then it ends with the headline.

## Finding a quiet table

Find tries only tables of one shape, so **others may be quieter**. Each has a resting speed, a busy
speed that's no lower, and these rising points, for a ceiling of C:

| °C | Speed | Left out at a point limit of |
|-|-|-|
| C − 15 | resting | 2, where resting equals busy |
| C − 5 | busy | 2 or 3 |
| C | busy | |
| C + 5 | 100%, for a worse day | |

The falling points have the same speeds, and are all 10, all 15 or all 20 °C cooler. A speed is off,
the stall speed, a multiple of 5 or one less than the loud speed, and never in the stall zone.

A table *passes* if, with your computer and day, it earns the tick and never asks for a speed
between off and the stall speed. The winner is the passing table with the lowest busy speed, then
the lowest resting speed, then the narrowest gap.

- If none passes, nothing changes, and a warning gives the day's peak with the fan always at 100%.
- If your table passes too, and neither its fastest nor its exact average speed over the day is
  higher than the winner's, nothing changes.
- Otherwise the winner replaces both curves, as one step of Undo. Its notice warns of more time
  spent loud, as Widen's does. So a passing table may give way to one whose top speed is faster, if
  its average is lower.

One search runs at a time, and the page stays usable. Cancel ends it with no result. So does
pressing a point, even if the point doesn't move, or any change to the setup, even by Undo or from
another tab. Find does nothing while a search is running, and during a drag it drops the drag. The
longest search replays about 800 days, which takes a few seconds. It runs in a worker, and the page
says so if that can't be loaded.

## Rounding the speeds

**Round speeds to fives** puts the speed of every point, on both curves, at the nearest multiple of
5. No temperature changes, and no row comes or goes. It acts once: later edits, presets and Find
still give any whole percentage, and so do the lines between points. The note under the table
always says, on paper too, that a controller which only runs at multiples of 5 may hunt with it.

- **A speed is never rounded into the stall zone.** Where the nearest multiple is between off and
  the stall speed, it goes up to the next. With a stall speed of 22%, a point at 22% becomes 25%.
- Off stays off. A speed of 1 or 2%, which needs a stall speed as low, becomes off.
- It's one step of Undo, and ends a search. Its notice warns as Widen's does.
- If there's nothing to round, it says so. Undo gains no step, and a search goes on.
- During a drag it drops the drag first, even if there's then nothing to round.

## Pressing and typing

**A press acts on the control or the point that was pressed, after what's been typed is taken.** It
acts once, by mouse or by finger, wherever the entry moves that control. If the entry removes or
disables it, nothing more happens.

- A band's Replay follows its band through an entry: the one that overlaps it, or else one with the
  same load. A point follows its row through a lower limit.
- An entry that isn't a whole number in range is dropped, and the press still acts.
- Where the curves are close, a mouse gets the rising point's dot, or the falling point's ring
  around it, and a finger gets the selected curve. Of that curve's points, a press takes the one
  whose middle is nearest, and on a tie the cooler.

**No point moves unless it's moved, or a rule pushes it.** A held point goes only as far as the
pointer does, even if the page scrolls or the window is resized. Selecting a point doesn't move or
resize the chart.

**Ctrl+Z and Ctrl+Shift+Z are Undo and Redo, in a number field too,** unless text is waiting there,
which is when the field shows anything but the setup's own number. Then Ctrl+Z puts that number
back, Ctrl+Shift+Z does nothing, and the setup doesn't change.

## The rules that it keeps

These are **proved**, for every table that any edit can make:

- The table holds whole degrees and whole percentages, and has no more rows than the point limit.
- No entry lies between off and the stall speed.
- The falling curve never asks for less fan than the rising one, at any whole degree from 20 to 100,
  whether it's at a point or between two.
- Each curve passes through its points, and never asks for less fan when it's hotter.
- The CSV holds the curves' own numbers, in order and under the right headings. The table on screen
  and on paper is given the same numbers. Putting them under its headings is only tested.
- Straight lines through those numbers, rounded down, give the very curves that are replayed.

These are **proved** about the edits:

- A moved point gets as near to where it's put as the rules allow. The others move only as far as
  they must.
- A step in speed goes at least as far as it's asked to, within 0 to 100%, and stops at the first
  speed that's allowed.
- A new stall speed lifts the entries between off and itself to that speed, and changes no other.
- A lower limit only removes rows, no more than it must, and never the first or the last. That it
  picks those which bend the curves least is only tested.
- Adding or removing a row leaves the others alone. A new row goes halfway, outside the stall zone,
  and is refused only if the table is full or there's no whole degree for it.
- Widening changes only the falling points' degrees. A narrower gap grows to the width that's asked
  for, or until its point runs out of room, and a wider one stays. It never asks for less fan.
- Rounding changes only the points' speeds. Each goes to the nearest multiple of 5 that's outside
  the stall zone: down by 2 at most, or up by 4 at most. Only speeds of 2% or less end up off.
  Rounding a second time changes nothing.

The rules below are about the replayed day, and not about a real computer. The replay's controller
gives any whole percentage between points, even for a rounded table. One that only runs at multiples
of 5 may hunt with a table that has the tick here.

These are **proved** about a replay and its report:

- Working them out can't crash.
- In each second, the speed is pushed up to the rising curve or down to the falling one at that
  second's reading, or else held. The fan is stopped just when that's below its stall speed.
- Each reading is the heat model's, after the work and the fan speeds so far. The model's own
  arithmetic is only tested.
- The peak is the highest reading. The times spent loud, stopped, at 100 °C, above the ceiling and
  asked for less than the stall speed count exactly those seconds.
- The starts are exactly the day's, and the worst hour is the hour of the clock with the most.
- The headline is the first of those under "What it warns of" that fits the day.
- The quick reversals are exactly those that "The model" describes. If the speed goes one way, back,
  and the first way again within a minute, by 5 points or more each time, one is always found.
- The bands cover exactly the degrees that ten or more quick reversals swept over. Each gives the
  number that touched it, a load that had the most of them, and the moment of one. Its typical swing
  ("about 11% every 7 s") is only tested.
- The gap that Widen finds leaves no band in the report, and every narrower one leaves some.
  If it finds none, no gap up to 25 °C works. That's for one width along the whole curve: moving
  points by hand may still calm the fan.

These are **proved** about Find, for the setup that it's given:

- Each table that it tries has the points described above, and keeps the stall speed and the limit.
- The winner passes, and is the best of Find's own tables that pass: the lowest busy speed, then the
  lowest resting speed, then the narrowest gap. The speeds on offer are exactly those described.
  That its tables cover every pair of them, at each of the three gaps, is only tested.
- If there's a winner, it calls your table "already as quiet" just when yours passes too, and is no
  faster at its fastest or on average.
- A table that it finds, or calls as quiet, has no reading above the ceiling.
- It gives up just when none of its own tables passes. The peak that it then gives is that of a fan
  that's always at 100%, and is above the ceiling.

It's also **proved**, in Stet's experimental model of a page, that Copy and Download first check a
report, and warn if the chip reaches 100 °C or goes above the ceiling in it. That it's this table's
report is only tested, as are the warning's words and the warning on paper.

The proofs stop at those functions. The rest is **only tested**: what the page passes to them, all
that it draws and does (the tick, the notices and what ends a search too), the workloads, the count
of reversals at any pace, and the values of four thresholds (5 points, 60 seconds, ten reversals and
25 °C). A second, plain model checks the figures, the starts and the bands for whole days, on
generated curves, computers and hours. It also checks the page's headline, tick and warnings, and the
notices of Widen and of rounding, on generated curves, computers and ceilings, and Find's answer on
ten minutes of work. Tests check which speed the sound is given, but not how it sounds.

All of "Pressing and typing" is **only tested**, in Chromium, where touch is emulated. Each kind of
control is pressed after an entry that makes a warning come or go, and has to leave the page as it
does after Enter. Presses all round a crowded table's points are checked against the dots on screen.
Print is pressed too, but no test sees the browser's dialog open.

A saved setup and a preset are **checked at run time** against the table's rules, as they're loaded.
So is that the setup on screen is the one that was searched, before Find acts on its answer.

## The model

The loads, the coolers and the "Factory" curve are made up, and **nothing here has been measured
against a real computer**. Use it to compare curves, and then watch your real temperatures.

Each second, the chip closes 40% of the way to its heatsink's temperature plus 32 °C at full power.
The heatsink gains the chip's heat, and sheds it to the room faster as the fan speeds up. The day
starts at room temperature, and the fan changes speed at once. At 100 °C the chip slows itself
down, and the page warns of it. The same day always has the same bursts of work.

The fan *reverses* when its speed turns back by 5 percentage points or more, and that's *quick* if
it's within 60 seconds of the last turn. So a fan that starts and stops every few minutes isn't
said to hunt, though a report with no band counts those reversals. The day's first rise counts as
its first turn. A reversal *sweeps* the degrees between two readings: those at which the fan first
reached the two ends of its swing. A band's "about 11% every 7 s" is the median size of its busiest
load's quick reversals, and the median time from one to the next.

## Other things you'd notice

- A table has 2 to 20 rows, between 20 and 100 °C. A speed between points is rounded down.
- A falling point is never hotter or slower than the rising point in its row. A point that's moved
  pushes others out of its way, and they spring back until it's let go. Escape cancels a drag.
- A point is selected when it's pressed or moved, or by Enter. Tab passes over it.
- A point put in the stall zone goes to off or to the stall speed, whichever is nearer, and a single
  step goes right across, as does a typed speed that's one away. A higher stall speed lifts slow
  entries, and leaves those that are off. Lowering it again doesn't bring them back, but Undo does.
- A band's label on the chart wraps to fit. A band too thin for one number is named only in the
  report.
- A lower limit removes the rows that bend the curves least. Undo brings them back.
- The setup is saved in the browser and shared by its tabs. A reload, or a change in another tab,
  clears Undo. A tab that missed a change shows it in place of its own next edit, and says so.
- A save that's damaged or breaks a rule gives way to the factory's setup, with a warning. The next
  edit moves its text to the browser's key `setup.unread`.

## The code

It's all in site/src.

| | |
|-|-|
| Rules | curves, controller, printout, presets, setup |
| The replay | workload, heat, replay, hunting, report, calming, quieting, listing, timeline, words |
| State | editor, entries, results, finder, player |
| Views | app, and the rest |

It uses Stet's look, icons, toasts, shortcuts, extra/undo and extra/data_table. It leaves out
widgets/tooltips, since a point's label has to show at once and follow a drag, and extra/code_view,
since the CSV would only repeat the table. Stet has no part for charts here, so they're SVG.
