<!doctype html>
<html lang="en">
<head>
  <meta charset="utf-8">
  <meta name="viewport" content="width=device-width, initial-scale=1">
  <meta name="description" content="Level a mountain railway by eye, then release a wagon to see which way it rolls.">
  <meta name="theme-color" content="#0e1a20">
  <link rel="icon" href="icon.svg">
  <title>Uphill or Down</title>
  %SCRIPTS%
  %STYLES%
</head>
<body></body>
</html>
