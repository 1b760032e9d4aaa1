<!doctype html>
<html lang="en">
<head>
  <meta charset="utf-8">
  <meta name="viewport" content="width=device-width, initial-scale=1">
  <meta name="description" content="A logic puzzle. Give each wrestler her signature move, and discover which moves beat which.">
  <meta name="theme-color" content="#1b0f2b">
  <title>Everyone in the Ring</title>
  <link rel="icon" href="/icon.svg">
  %SCRIPTS%
  %STYLES%
</head>
<body></body>
</html>
