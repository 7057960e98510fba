<!doctype html>
<html lang="en">
<head>
  <meta charset="utf-8">
  <meta name="viewport" content="width=device-width, initial-scale=1">
  <title>Fire at the Masthead</title>
  <meta name="description" content="Say where a swinging mast was when a blue spark flashed, and measure how far ahead of the world your eye runs.">
  <meta name="theme-color" content="#040814">
  %SCRIPTS%
  %STYLES%
</head>
<body></body>
</html>
