<!doctype html>
<html lang="en">
<head>
  <meta charset="utf-8">
  <meta name="viewport" content="width=device-width, initial-scale=1">
  <title>Tiles Behind the Afterimage</title>
  <meta name="description" content="Recover a wall's true colors from glances that are each tinted by the ghost of the one before.">
  %SCRIPTS%
  %STYLES%
</head>
<body></body>
</html>
