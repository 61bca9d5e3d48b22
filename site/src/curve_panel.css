/* This is as wide for one digit as for two. Otherwise selecting a point could wrap the bar that
   it's in, and so resize the chart. */
.row-number { display: inline-block; width: 2ch; font-variant-numeric: tabular-nums }
