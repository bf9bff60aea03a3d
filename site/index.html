<!doctype html>
<html lang="en">
<head>
  <meta charset="utf-8">
  <meta name="viewport" content="width=device-width, initial-scale=1">
  <title>The Longest Animal</title>
  <meta name="description" content="Order the swimmers, feeders and floats of a deep-sea colony, and grow it longer than a ship.">
  %SCRIPTS%
  %STYLES%
</head>
<body></body>
</html>
