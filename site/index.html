<!doctype html>
<html lang="en">
<head>
  <meta charset="utf-8">
  <meta name="viewport" content="width=device-width, initial-scale=1">
  <meta name="description" content="Saw a boulder three times and estimate how much of it is jade. Then learn whether your eye or your sampling misled you.">
  <title>Three Cuts in Jade</title>
  <link rel="icon" href="icon.svg">
  %SCRIPTS%
  %STYLES%
</head>
<body></body>
</html>
