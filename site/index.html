<!doctype html>
<html lang="en">
<head>
  <meta charset="utf-8">
  <meta name="viewport" content="width=device-width, initial-scale=1">
  <title>Skyline in the Fog</title>
  <meta name="description" content="A skyline puzzle in which fog hides the low buildings, and its depth is one of the unknowns.">
  <meta name="theme-color" content="#0b1026">
  <link rel="icon" href="/icon.svg">
  %SCRIPTS%
  %STYLES%
</head>
<body></body>
</html>
