<!doctype html>
<html lang="en">
<head>
  <meta charset="utf-8">
  <meta name="viewport" content="width=device-width, initial-scale=1">
  <title>The Long Way Home</title>
  <meta name="description" content="Close gates along a child's walk home, and work out from her detours where the blackberries grow.">
  <link rel="icon" href="/berry.svg">
  %SCRIPTS%
  %STYLES%
</head>
<body></body>
</html>
