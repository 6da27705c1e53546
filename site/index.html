<!doctype html>
<html lang="en">
<head>
  <meta charset="utf-8">
  <meta name="viewport" content="width=device-width, initial-scale=1">
  <title>Spare Parts Budget Curve</title>
  <meta name="description" content="Divides an airline's spares budget among its fleets, buying next whichever part prevents the most waiting for its price.">
  <link rel="icon" href="/icon.svg">
  %SCRIPTS%
  %STYLES%
</head>
<body></body>
</html>
