# Reviews

## 2027-01-08, of 0dffebd

One small bug, and three things for the owner to decide. No table broke a rule of the brief, and no
figure was wrong.

### What was tried

All of it was on the released page in Chromium, with real pointer and key events where they matter.

- 150 generated setups, against a model written for this review, with no difference. They had 2 to
  20 rows, stall speeds from 0 to 100% and the extremes of each field. Each was rounded twice, copied
  and undone, those with bands were widened, and half went through Find. The rows, figures, bands,
  headline, CSV and rounding's notice were compared.
- Empty, fractional and out-of-range entries, and entries that were followed by a press and no Enter.
- Drags off the chart, Escape and keys during a drag, Undo and Redo, and playing to the day's end.
- Two tabs editing and searching, Back, full and blocked storage, and old, cut and rule-breaking saves.
- Find canceled 30 times in a row, and with a worker that wouldn't load. The slowest search that was
  timed took about 3 s.
- Twenty rows on a phone, and on paper in dark mode.

### Bugs

**1. A press on Copy, Download, Print, Round or Widen can be lost after typing in a field.** After
Copy, the clipboard then still holds an older table.

In a window of 1280 × 800, on a new page:

1. Press Copy, and then choose Plateaus.
2. Set the room to 30, and press Enter. The table says that the chip is above the ceiling for 4 min.
3. Scroll to the very bottom. Type 22 for the room and, with no Enter, click Copy.

*Right:* the room becomes 22, and Plateaus' table is copied. The click was on the button, and the
same steps work when no warning goes away.

*Seen:* the room becomes 22 and the warning goes, but the buttons move down 57 pixels during the
click. Nothing is copied, and there's no notice. A paste gives the factory's table (`1,30,25,28,25`
and so on), while the page shows Plateaus'. Download, Print and Round do nothing either. Copy and
Round were lost the same way at 1920 × 1000 and 900 × 1000.

On a phone of 390 × 800, type 80 for the ceiling on a new page and, with no Enter, tap "Widen the
gap until it's calm". The ceiling changes, and nothing is widened.

### For the owner to decide

1. **Should a rounded table be judged as a controller that steps in fives would run it?** The replay
   still gives any whole percentage between points, as the ticket asks. On a new page, press Widen
   and then Round: the table has 3 quick reversals, the tick and a green notice. In this review's
   model, a controller that also rounds the speeds between points to the nearest 5 hunts at
   40–53 °C with that table, with 106 quick reversals, or 54 if it rounds down. Plateaus and Find's
   first table stay calm. The page gives no hint of this to the very people whom the button is for.
2. **Should Ctrl+Z in a field be the page's Undo?** On a new page, type 3 for the point limit, and
   press Enter and then Ctrl+Z. The field says 8 again, but only its text was undone, and the two
   rows stay removed, even after leaving the field. Likewise, a stall speed of 40 leaves its points
   lifted. The Undo button isn't affected, nor is Ctrl+Z outside a field.
3. **Should selecting a point end a search?** A click on a point that moves nothing counts as
   beginning a drag, so the search ends with no result and no notice.

## 2027-01-08, of 749122b

The code is the same as above, and this review looked where that one didn't. Two bugs, both in
taking hold of a point, and nothing new for the owner to decide.

### What was tried

All of it was on the released page in Chromium. Touch was emulated, and not on a real phone.

- Pressing every point of the presets and of Find's table, by finger at three widths and by mouse
  at three. The chart's size as the selection changes, at widths from 300 to 1,400 pixels.
- The wheel over a field, a second mouse button during a drag, odd numerals, entries that snap back
  to the old value, and typing while the day plays or a search ends.
- Ctrl+Z after the pressed button has gone, 300 edits and 300 undos, and Undo after another tab
  opens and reloads.
- The sound's measured level through Listen, Pause and midnight, and each band's Replay.
- The downloaded file, Find and Copy over plain HTTP, forced colors, a screen of 320 pixels, narrow
  paper, and Widen on a processor slowed six times.
- Find on days of one load, and the presets at limits of 2 to 4. In twelve setups, the day's cold
  start didn't hide a fan that would stay loud overnight.

The figures weren't checked against a model again.

### Bugs

**1. On a phone, a finger in the very middle of a point takes the next point instead.** So the wrong
point is dragged or removed. It happens with the table that Find gives on a new page.

On a touch screen of 390 × 800, on a new page:

1. Tap Find. The rising points are 75 °C at 20%, 85 at 55%, 90 at 55% and 95 at 100%.
2. Tap Rising, and then the middle of the orange dot at 85 °C.
3. Tap Remove.

*Right:* point 2 is selected, and the row at 85 °C goes. Its dot is drawn clear of the next one, 18
pixels away, and README.md says that a point is selected when it's pressed.

*Seen:* point 3 is selected, and the row at 90 °C goes. A tap 4 pixels left of the middle does get
point 2. Dragging the dot at 85 °C down 30 pixels takes the point at 90 °C to 45% as well, even if
point 2 was already selected. Both curves pick the wrong point at widths of 360 and 390, and the
rising one at 430.

It also happens after Add. On a new page, tap Rising, the point at 30 °C and Add, and drag the new
point at 35 °C up 30 pixels. It stays at 26%, and the point at 40 °C goes from 28% to 38%.

**2. At a few widths of window, a click that's meant to select a point changes the speeds.** It needs
ten rows or more. It was seen at 1,152 pixels, and the chart changes size from 1,148 to 1,154 with a
scroll bar of 15. Other fonts may move that range.

In a window of 1152 × 800, on a new page:

1. Set the point limit to 10. Click rising point 4 and then Add, and do the same for points 3, 2, 1
   and 1 again.
2. Click rising point 10.
3. Click rising point 1, at 30 °C and 25%, and let the mouse slip one pixel to the right before it's
   let go.

*Right:* point 1 is selected, and the table stays as it was, as it does at a width of 1280. The
pointer went neither up nor down.

*Seen:* the chart grows 34 pixels taller during the click. The first four rows go from 25, 25, 26
and 28% to 31%, on both curves, with no notice.
