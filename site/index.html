<!doctype html>
<html lang="en">
<head>
  <meta charset="utf-8">
  <meta name="viewport" content="width=device-width, initial-scale=1">
  <meta name="description" content="A logic puzzle. Neither quilt chart can be solved until you prove where the two overlap.">
  <link rel="icon" href="icon.svg">
  <title>Two Quilts, One Wedding</title>
  %SCRIPTS%
  %STYLES%
</head>
<body></body>
</html>
