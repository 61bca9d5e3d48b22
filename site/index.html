<!doctype html>
<html lang="en">
<head>
  <meta charset="utf-8">
  <meta name="viewport" content="width=device-width, initial-scale=1">
  <title>Quiet Fan Curve</title>
  <meta name="description" content="Drag rising and falling fan curves, replay a day, and find where the fan keeps surging.">
  %SCRIPTS%
  %STYLES%
</head>
<body></body>
</html>
