<!doctype html>
<html lang="en">
<head>
  <meta charset="utf-8">
  <meta name="viewport" content="width=device-width, initial-scale=1">
  <meta name="description" content="Drive a rolling village around a slow planet, and stay in the twilight.">
  <meta name="theme-color" content="#100e26">
  <title>Keeping Up with Dusk</title>
  %SCRIPTS%
  %STYLES%
</head>
<body></body>
</html>
