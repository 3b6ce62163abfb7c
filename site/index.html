<!doctype html>
<html lang="en">
<head>
  <meta charset="utf-8">
  <meta name="viewport" content="width=device-width, initial-scale=1">
  <meta name="description" content="A puzzle in which wagons roll whichever way their spokes appear to turn on film.">
  <link rel="icon" href="/wheel.svg" type="image/svg+xml">
  <title>Wagons on Film</title>
  %SCRIPTS%
  %STYLES%
</head>
<body></body>
</html>
