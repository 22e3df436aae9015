<!doctype html>
<html lang="en">
<head>
  <meta charset="utf-8">
  <meta name="viewport" content="width=device-width, initial-scale=1">
  <title>Ramp to the Front Door</title>
  <meta name="description" content="Plan a modular wheelchair ramp across a sloping yard, from the parts in stock.">
  %SCRIPTS%
  %STYLES%
</head>
<body></body>
</html>
