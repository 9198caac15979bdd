<!doctype html>
<html lang="en" class="dark">
<head>
  <meta charset="utf-8">
  <meta name="viewport" content="width=device-width, initial-scale=1">
  <title>Thirty Children, One Tune</title>
  <meta name="description" content="Paint a picture across thirty lanes of young angklung players, then change the lineup to hear the same drawing play a different tune.">
  <link rel="icon" href="/icon.svg">
  %SCRIPTS%
  %STYLES%
</head>
<body></body>
</html>
