<!doctype html>
<html lang="en">
<head>
  <meta charset="utf-8">
  <meta name="viewport" content="width=device-width, initial-scale=1">
  <title>Drifting Off to Sleep</title>
  <meta name="description" content="Wander from a nagging thought to a dream, by links of spelling, rhyme and meaning.">
  <meta name="theme-color" content="#0d1030">
  <link rel="icon" href="/moon.svg">
  %SCRIPTS%
  %STYLES%
</head>
<body></body>
</html>
