# Reviews

## 2027-01-08, of 0dffebd

One small bug, and three things for the owner to decide. No table broke a rule of the brief, and no
figure was wrong.

### What was tried

All of it was on the released page in Chromium, with real pointer and key events where they matter.

- 150 generated setups, against a model written for this review, with no difference. They had 2 to
  20 rows, stall speeds from 0 to 100% and the extremes of each field. Each was rounded twice, copied
  and undone, those with bands were widened, and half went through Find. The rows, figures, bands,
  headline, CSV and rounding's notice were compared.
- Empty, fractional and out-of-range entries, and entries that were followed by a press and no Enter.
- Drags off the chart, Escape and keys during a drag, Undo and Redo, and playing to the day's end.
- Two tabs editing and searching, Back, full and blocked storage, and old, cut and rule-breaking saves.
- Find canceled 30 times in a row, and with a worker that wouldn't load. The slowest search that was
  timed took about 3 s.
- Twenty rows on a phone, and on paper in dark mode.

### Bugs

**1. A press on Copy, Download, Print, Round or Widen can be lost after typing in a field.** After
Copy, the clipboard then still holds an older table.

In a window of 1280 × 800, on a new page:

1. Press Copy, and then choose Plateaus.
2. Set the room to 30, and press Enter. The table says that the chip is above the ceiling for 4 min.
3. Scroll to the very bottom. Type 22 for the room and, with no Enter, click Copy.

*Right:* the room becomes 22, and Plateaus' table is copied. The click was on the button, and the
same steps work when no warning goes away.

*Seen:* the room becomes 22 and the warning goes, but the buttons move down 57 pixels during the
click. Nothing is copied, and there's no notice. A paste gives the factory's table (`1,30,25,28,25`
and so on), while the page shows Plateaus'. Download, Print and Round do nothing either. Copy and
Round were lost the same way at 1920 × 1000 and 900 × 1000.

On a phone of 390 × 800, type 80 for the ceiling on a new page and, with no Enter, tap "Widen the
gap until it's calm". The ceiling changes, and nothing is widened.

### For the owner to decide

1. **Should a rounded table be judged as a controller that steps in fives would run it?** The replay
   still gives any whole percentage between points, as the ticket asks. On a new page, press Widen
   and then Round: the table has 3 quick reversals, the tick and a green notice. In this review's
   model, a controller that also rounds the speeds between points to the nearest 5 hunts at
   40–53 °C with that table, with 106 quick reversals, or 54 if it rounds down. Plateaus and Find's
   first table stay calm. The page gives no hint of this to the very people whom the button is for.
2. **Should Ctrl+Z in a field be the page's Undo?** On a new page, type 3 for the point limit, and
   press Enter and then Ctrl+Z. The field says 8 again, but only its text was undone, and the two
   rows stay removed, even after leaving the field. Likewise, a stall speed of 40 leaves its points
   lifted. The Undo button isn't affected, nor is Ctrl+Z outside a field.
3. **Should selecting a point end a search?** A click on a point that moves nothing counts as
   beginning a drag, so the search ends with no result and no notice.
