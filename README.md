# Quiet Fan Curve

This page is for someone whose computer's fan surges every few seconds. You draw two curves of fan
speed against temperature. The fan speeds up along the rising curve, slows down along the falling
one, and holds its speed between them. The page replays a day of idle, office and gaming work with
those curves, shows where the fan would surge, and gives you a table for the fan's controller.

The page and this file use a few words of their own:

- A fan **hunts** when it keeps speeding up and slowing down, less than a minute apart.
- A **band** is a range of temperatures in which the fan hunts. The chart shows it in pink.
- **The tick** is the green mark beside the report's headline. A day earns it if the fan doesn't
  hunt or keep restarting, and the chip stays within the temperature **ceiling** that you give.
- The **stall speed** is the lowest speed at which the fan turns. The **stall zone** is the speeds
  above off and below that one.
- The **setup** is all that you can change: the curves, their limits, the computer and the day.

## Getting a table

Run `stet run --watch` in this folder, and open http://127.0.0.1:8080. Suppose that your fan won't
turn below 30%, and that your controller holds four points for each curve. On a new page:

1. Type 30 for **Stall speed**, and press Enter.
2. Type 4 for **Point limit**, and press Enter. The report says "The fan hunts in 2 bands", which
   are 37–54 °C and 69–82 °C.
3. Press **Widen the gap until it's calm**, which moves the falling curve away from the rising one.
   The report now says "The fan doesn't hunt", with the tick, but the fan is loud for 2 h 58 min.
4. Press **Find a quiet table**, which chooses both curves. After a moment, the page says "Found a
   quiet table: 30% at rest, 55% when busy." The fan is now never loud, and the chip peaks at 90 °C.
5. Press **Copy**, above the controller table. The clipboard now holds this:

```csv
point,rising_celsius,rising_percent,falling_celsius,falling_percent
1,75,30,65,30
2,85,55,75,55
3,90,55,80,55
4,95,100,85,100
```

You can also download or print the table. To shape the curves yourself, drag their points. Describe
your own computer at the bottom of the page, and press an hour of the day to change its load. Press
**Play** or **Listen** to watch or hear any moment.

## How far to trust it

It's **proved** that every table has whole numbers, fits the point limit and has no entry in the
stall zone, and that its falling curve never asks for less fan than its rising one. It's also proved
that the CSV holds the curves' own numbers, that the peak, the times and the bands are true of the
replayed day, and that the tables which Widen and Find choose leave no band in that day.

The heat model's arithmetic, the workloads and nearly all that the page draws and does are **only
tested**. The full lists are under [What's proved and what's tested](#whats-proved-and-whats-tested).

The loads, the coolers and the "Factory" curve are made up, and **nothing here has been measured
against a real computer**. Use the page to compare curves, and then watch your real temperatures.

## The controller and its table

- A table has 2 to 20 rows, between 20 and 100 °C. Each row has a point of each curve, and a point
  in the table is also called an *entry*.
- **The controller takes both curves,** reads whole degrees, and draws straight lines between
  points. A speed between points is rounded down. No other kind is modelled. The factory's curves,
  once widened, have 4 quick reversals here, 109 on one that jumps between points, and 3,791 on one
  that has only the rising curve.
- **A controller that only runs at multiples of 5 may hunt with a table that has the tick.** The
  replay gives any whole percentage between points, even for a rounded table. The note under the
  table always says so, on paper too.
- **The point limit counts rows,** so it's for each curve. If your controller counts both curves
  together, give half its limit.

## Editing the curves

Drag a point, move it with the arrow keys (Shift for five), or type its numbers.

- A point is selected when it's pressed or moved, or by Enter. Tab passes over it. Selecting a point
  doesn't move or resize the chart.
- Where the curves are close, a mouse gets the rising point's dot, or the falling point's ring
  around it, and a finger gets the selected curve. Of that curve's points, a press takes the one
  whose middle is nearest, and on a tie the cooler.
- **No point moves unless it's moved, or a rule pushes it.** A held point goes only as far as the
  pointer does, even if the page scrolls or the window is resized.
- A falling point is never hotter or slower than the rising point in its row. A point that's moved
  pushes others out of its way, and they spring back until it's let go.
- A point put in the stall zone goes to off or to the stall speed, whichever is nearer, and a single
  step goes right across, as does a typed speed that's one away.
- A higher stall speed lifts slow entries, and leaves those that are off. Lowering it again doesn't
  bring them back, but Undo does.
- A lower limit removes the rows that bend the curves least. Undo brings them back.

**What drops a drag.** Escape drops one, and so does an interrupted touch, any other edit, Undo,
Redo, or a change in another tab. So do Find and Round, even if they then change nothing, and Widen
if it finds a gap. The points go back to where they were, and letting go does nothing.

## Pressing and typing

Text is *waiting* when a field shows anything but the setup's own number. It's taken at Enter, or
when you leave the field.

**A press acts on the control or the point that was pressed, after any waiting text is taken.** It
acts once, by mouse or by finger, wherever the new number moves that control. If the number removes
or disables it, nothing more happens.

- A band's Replay follows its band through the change: the one that overlaps it, or else one with
  the same load. A point follows its row through a lower limit.
- Text that isn't a whole number in range is dropped, and the press still acts.

## Undo and saving

- **Ctrl+Z and Ctrl+Shift+Z are Undo and Redo, in a number field too,** unless text is waiting
  there. Then Ctrl+Z puts the setup's number back, Ctrl+Shift+Z does nothing, and the setup doesn't
  change.
- The setup is saved in the browser and shared by its tabs. A reload, or a change in another tab,
  clears Undo. A tab that missed a change shows it in place of its own next edit, and says so.
- A save that's damaged or breaks a rule gives way to the factory's setup, with a warning. The next
  edit moves its text to the browser's key `setup.unread`.
- **A browser that crashes may lose the last minute's edits.**

## The report and its warnings

The ceiling is a whole number from 60 to 95 °C. It starts at 90, also in a setup that was saved
without one. The chart marks it, and changing it moves no point.

The report's headline is the first of these that fits the day, and only the last has the tick.

| The day has | Headline |
|-|-|
| a second at 100 °C | The chip overheats |
| a reading above the ceiling | The chip goes above your ceiling |
| a band | The fan hunts in 2 bands |
| six or more starts in an hour of the clock | The fan keeps starting and stopping |
| none of those | The fan doesn't hunt |

Whatever the headline, any bands are listed, and Widen is offered for them. A band's label on the
chart wraps to fit. A band too thin for one number is named only in the report.

- **A table may overheat,** and no edit is refused for that. Even a lower point limit can raise the
  peak. The report and the table say "Too hot", on paper too. Copy and Download give that warning as
  a notice, and the CSV itself holds only the table.
- **A table may go above the ceiling.** All the same places say for how long, unless it's "Too hot".
- **The line from an entry that's off to the next may cross the stall zone.** The replay takes the
  fan to be stopped there, but a real one may twitch or hum. The report and the table, on paper too,
  say how long it's asked for more than off and less than its stall speed.
- **Slow cycling makes no band,** and Widen doesn't avoid it. A *start* is a second in which the fan
  turns, after one in which it was stopped, so the day's first second is never one. The report
  counts any starts, and when they take the headline, it suggests keeping the fan turning.

## Widen, Find and Round

Each of these buttons chooses a table, and puts it in as one step of Undo. **Calm may cost noise.**
If the time spent loud, as it's shown, goes up, the notice is a warning and gives both times. It's
also a warning if the result has no tick, and then it ends with the headline.

### Widening the gap

Widen moves only the falling curve, and takes the narrowest gap that leaves no band.

### Finding a quiet table

Find tries only tables of one shape, so **others may be quieter**. Each has a resting speed, a busy
speed that's no lower, and these rising points, for a ceiling of C:

| °C | Speed | Left out at a point limit of |
|-|-|-|
| C − 15 | resting | 2, where resting equals busy |
| C − 5 | busy | 2 or 3 |
| C | busy | |
| C + 5 | 100%, for a worse day | |

The falling points have the same speeds, and are all 10, all 15 or all 20 °C cooler. A speed is off,
the stall speed, a multiple of 5 or one less than the loud speed, and never in the stall zone.

A table *passes* if, with your computer and day, it earns the tick and never asks for a speed
between off and the stall speed. The winner is the passing table with the lowest busy speed, then
the lowest resting speed, then the narrowest gap.

- If none passes, nothing changes, and a warning gives the day's peak with the fan always at 100%.
- If your table passes too, and neither its fastest nor its exact average speed over the day is
  higher than the winner's, nothing changes.
- Otherwise the winner replaces both curves. So a passing table may give way to one whose top speed
  is faster, if its average is lower.

One search runs at a time, so Find does nothing while one is running, and the page stays usable. The
longest search replays about 800 days, which takes a few seconds. It runs in a worker, and the page
says so if that can't be loaded.

**What ends a search.** Cancel ends it with no result. So does pressing a point, even if the point
doesn't move, or any change to the setup, even by Round, by Undo or from another tab. A Round that
has nothing to round is no change, so the search goes on.

### Rounding the speeds

**Round speeds to fives** is for a controller that takes speeds only in steps of 5%. It puts the
speed of every point, on both curves, at the nearest multiple of 5. No temperature changes, and no
row comes or goes. It acts once: later edits, presets and Find still give any whole percentage.

- **A speed is never rounded into the stall zone.** Where the nearest multiple is between off and
  the stall speed, it goes up to the next. With a stall speed of 22%, a point at 22% becomes 25%.
- Off stays off. A speed of 1 or 2%, which needs a stall speed as low, becomes off.
- If there's nothing to round, it says so, and Undo gains no step.

## The model

Each second, the chip closes 40% of the way to its heatsink's temperature plus 32 °C at full power.
The heatsink gains the chip's heat, and sheds it to the room faster as the fan speeds up. The day
starts at room temperature, and the fan changes speed at once. At 100 °C the chip slows itself
down, and the page warns of it. The same day always has the same bursts of work.

The fan *reverses* when its speed turns back by 5 percentage points or more, and that's *quick* if
it's within 60 seconds of the last turn. So a fan that starts and stops every few minutes isn't
said to hunt, though a report with no band counts those reversals. The day's first rise counts as
its first turn. A reversal *sweeps* the degrees between two readings: those at which the fan first
reached the two ends of its swing. A band's "about 11% every 7 s" is the median size of its busiest
load's quick reversals, and the median time from one to the next.

## What's proved and what's tested

These are **proved**, for every table that any edit can make:

- The table holds whole degrees and whole percentages, and has no more rows than the point limit.
- No entry lies between off and the stall speed.
- The falling curve never asks for less fan than the rising one, at any whole degree from 20 to 100,
  whether it's at a point or between two.
- Each curve passes through its points, and never asks for less fan when it's hotter.
- The CSV holds the curves' own numbers, in order and under the right headings. The table on screen
  and on paper is given the same numbers. Putting them under its headings is only tested.
- Straight lines through those numbers, rounded down, give the very curves that are replayed.

These are **proved** about the edits:

- A moved point gets as near to where it's put as the rules allow. The others move only as far as
  they must.
- A step in speed goes at least as far as it's asked to, within 0 to 100%, and stops at the first
  speed that's allowed.
- A new stall speed lifts the entries between off and itself to that speed, and changes no other.
- A lower limit only removes rows, no more than it must, and never the first or the last. That it
  picks those which bend the curves least is only tested.
- Adding or removing a row leaves the others alone. A new row goes halfway, outside the stall zone,
  and is refused only if the table is full or there's no whole degree for it.
- Widening changes only the falling points' degrees. A narrower gap grows to the width that's asked
  for, or until its point runs out of room, and a wider one stays. It never asks for less fan.
- Rounding changes only the points' speeds. Each goes to the nearest multiple of 5 that's outside
  the stall zone: down by 2 at most, or up by 4 at most. Only speeds of 2% or less end up off.
  Rounding a second time changes nothing.

The rules below are about the replayed day, and not about a real computer.

These are **proved** about a replay and its report:

- Working them out can't crash.
- In each second, the speed is pushed up to the rising curve or down to the falling one at that
  second's reading, or else held. The fan is stopped just when that's below its stall speed.
- Each reading is the heat model's, after the work and the fan speeds so far. The model's own
  arithmetic is only tested.
- The peak is the highest reading. The times spent loud, stopped, at 100 °C, above the ceiling and
  asked for less than the stall speed count exactly those seconds.
- The starts are exactly the day's, and the worst hour is the hour of the clock with the most.
- The headline is the first of those under "The report and its warnings" that fits the day.
- The quick reversals are exactly those that "The model" describes. If the speed goes one way, back,
  and the first way again within a minute, by 5 points or more each time, one is always found.
- The bands cover exactly the degrees that ten or more quick reversals swept over. Each gives the
  number that touched it, a load that had the most of them, and the moment of one. Its typical swing
  ("about 11% every 7 s") is only tested.
- The gap that Widen finds leaves no band in the report, and every narrower one leaves some.
  If it finds none, no gap up to 25 °C works. That's for one width along the whole curve: moving
  points by hand may still calm the fan.

These are **proved** about Find, for the setup that it's given:

- Each table that it tries has the points described above, and keeps the stall speed and the limit.
- The winner passes, and is the best of Find's own tables that pass: the lowest busy speed, then the
  lowest resting speed, then the narrowest gap. The speeds on offer are exactly those described.
  That its tables cover every pair of them, at each of the three gaps, is only tested.
- If there's a winner, it calls your table "already as quiet" just when yours passes too, and is no
  faster at its fastest or on average.
- A table that it finds, or calls as quiet, has no reading above the ceiling.
- It gives up just when none of its own tables passes. The peak that it then gives is that of a fan
  that's always at 100%, and is above the ceiling.

It's also **proved**, in Stet's experimental model of a page, that Copy and Download first check a
report, and warn if the chip reaches 100 °C or goes above the ceiling in it. That it's this table's
report is only tested, as are the warning's words and the warning on paper.

The proofs stop at those functions. The rest is **only tested**: what the page passes to them, all
that it draws and does (the tick, the notices and what ends a search too), the workloads, the count
of reversals at any pace, and the values of four thresholds (5 points, 60 seconds, ten reversals and
25 °C). A second, plain model checks the figures, the starts and the bands for whole days, on
generated curves, computers and hours. It also checks the page's headline, tick and warnings, and the
notices of Widen and of rounding, on generated curves, computers and ceilings, and Find's answer on
ten minutes of work. Tests check which speed the sound is given, but not how it sounds.

Pressing, dragging, typing and Ctrl+Z are **only tested**, in a simulated browser and in Chromium,
where touch is emulated. Each kind of control is pressed after typing that makes a warning come or
go, and has to leave the page as it does after Enter. Presses all round a crowded table's points are
checked against the dots on screen. Print is pressed too, but no test sees the browser's dialog
open.

A saved setup and a preset are **checked at run time** against the table's rules, as they're loaded.
So is that the setup on screen is the one that was searched, before Find acts on its answer.

## The code

The page is written in Stet, whose pages are experimental. It has no server, and has only been tried
in Chromium. To check it, run `stet prove --thorough` and `stet test --thorough --scripts`.
`stet release` writes it to site/dist.

The source is in site/src, where each name below is a .stet file.

| For | Read |
|-|-|
| The table and its rules | curves, controller, printout, presets |
| The setup, its edits, Undo and saving | setup, ranges, editor |
| The replay and its report | workload, heat, replay, hunting, report, results, warnings, words |
| Widen | calming finds the gap, and verdict has the button |
| Find | quieting is the search, finder runs it, and ceiling_bar has the button |
| Round | curves rounds the speeds, and controller_table has the button |
| Putting in the table of any of those three | chosen_table |
| Typing a number | number_field |
| Pressing a control while text is waiting | presses, and listing for a band's Replay |
| Pressing and dragging a point | handles, drag |
| Playing the day | player, timeline, sound |
| The views | app, and the rest |

The page's tests share their steps in steps.tests. The spec functions and plain_model.tests repeat
the rules on purpose, so keep them apart from the code that they check.

It uses Stet's look, icons, toasts, shortcuts, extra/undo and extra/data_table. It leaves out
widgets/tooltips, since a point's label has to show at once and follow a drag, and extra/code_view,
since the CSV would only repeat the table. Stet has no part for charts here, so they're SVG.
