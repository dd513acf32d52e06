<!doctype html>
<html lang="en">
<head>
  <meta charset="utf-8">
  <meta name="viewport" content="width=device-width, initial-scale=1">
  <title>The Undecided Waterwheel</title>
  <meta name="description" content="Toss pails of water at a wheel of leaking buckets, and wind a little ferry across a millpond.">
  <link rel="icon" href="/icon.svg">
  %SCRIPTS%
  %STYLES%
</head>
<body></body>
</html>
