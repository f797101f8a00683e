<!doctype html>
<html lang="en">
<head>
  <meta charset="utf-8">
  <meta name="viewport" content="width=device-width, initial-scale=1">
  <meta name="description" content="Rub a rod on wool, and make tissue frogs rear up, leap, cling and shoot away.">
  <link rel="icon" href="/icon.svg">
  <title>Static Frogs</title>
  %SCRIPTS%
  %STYLES%
</head>
<body></body>
</html>
