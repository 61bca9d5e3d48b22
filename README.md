# Quiet Fan Curve

A page for someone whose computer's fan surges every few seconds. It replays a day of idle, office
and gaming work against a pair of fan curves, shows the temperatures at which the fan keeps
reversing, and prints a table for the controller.

1. Give the fan's **stall speed** and the controller's **point limit**.
2. Drag the points, move them with the arrow keys (Shift for five), or type their numbers. The fan
   speeds up along the rising curve, slows down along the falling one, and holds its speed between
   them. **Widen the gap until it's calm** looks for a falling curve for you.
3. Read the peak temperature, the time spent loud and the pink bands. **Play** or **Listen** to any
   moment, press an hour to change its load, and describe your computer at the bottom.
4. Copy, download or print the table.

It's written in Stet, whose pages are experimental. It has no server, and has only been tried in
Chromium. `stet run --watch` serves it, and `stet release` writes it to site/dist. To check it, run
`stet prove --thorough` and `stet test --thorough --scripts`.

## Open questions about the brief

- **Which controller?** The page assumes one that takes both curves, reads whole degrees, and draws
  straight lines between points. One that has a single curve, or jumps between points, won't
  behave as the replay does.
- **Is the point limit for each curve, or for both?** Here it's for each: it limits the table's
  rows, and a row has a point of each curve. If yours counts both together, give half its limit.

## The rules that it keeps

These are **proved**, for every table that any edit can make:

- The table holds whole degrees and whole percentages, and has no more rows than the point limit.
- No entry lies between off and the stall speed.
- The falling curve never asks for less fan than the rising one, at any whole degree from 20 to 100,
  whether it's at a point or between two.
- Each curve passes through its points, and never asks for less fan when it's hotter.
- Changing the stall speed never slows an entry. Lowering the limit keeps the first and last rows.
  Widening the gap leaves the rising curve alone.

These are **proved** about a replay:

- The fan is always either stopped, or at its stall speed or more.
- The peak is the replay's highest reading, and the time spent loud counts exactly its seconds at
  the loud speed or more.
- Given the count of quick reversals at each degree, the bands cover exactly the degrees that have
  ten or more. Finding and counting those reversals is only tested.

The rest is **only tested**: the workloads and the heat model, the search for a gap, the CSV text,
refusing a damaged save, and all that the page draws and does. A second, plain model checks the
figures for whole days. Tests check which speed the sound is given, but not how it sounds.

## The model

The loads, the coolers and the "Factory" curve are made up, and **nothing here has been measured
against a real computer**. Use it to compare curves, and then watch your real temperatures.

Each second, the chip closes 40% of the way to its heatsink's temperature plus 32 °C at full power.
The heatsink gains the chip's heat, and sheds it to the room faster as the fan speeds up. The day
starts at room temperature, and the fan changes speed at once. At 100 °C the chip slows itself
down, and the page warns of it. The same day always has the same bursts of work.

The fan *reverses* when its speed turns back by 5 percentage points or more, and that's *quick* if
it's within 60 seconds of the last turn. So a fan that starts and stops every few minutes isn't
said to hunt, though the day's chart shows it.

## Other things you'd notice

- A table has 2 to 20 rows, between 20 and 100 °C. A speed between points is rounded down.
- A falling point is never hotter or slower than the rising point in its row. A point that's moved
  pushes others out of its way, and they spring back until it's let go. Escape cancels a drag.
- A point put in the stall zone goes to off or to the stall speed, whichever is nearer, and a single
  step goes right across. A higher stall speed lifts slow entries, and leaves those that are off.
- The line from an entry that's off to the next one crosses the stall zone. The fan is stopped there.
- A lower limit removes the rows that bend the curves least. Undo brings them back.
- The setup is saved in the browser and shared by its tabs. A reload, or a change in another tab,
  clears Undo. A save that breaks a rule gives way to the factory's setup.

## The code

It's all in site/src.

| | |
|-|-|
| Rules | curves, controller, printout, presets, setup |
| The replay | workload, heat, replay, hunting, report, calming, timeline, words |
| State | editor, results, player |
| Views | app, and the rest |

It uses Stet's look, icons, toasts, shortcuts, extra/undo and extra/data_table. It leaves out
widgets/tooltips, since a point's label has to show at once and follow a drag, and extra/code_view,
since the CSV would only repeat the table. Stet has no part for charts here, so they're SVG.
