<!doctype html>
<html lang="en">
<head>
  <meta charset="utf-8">
  <meta name="viewport" content="width=device-width, initial-scale=1">
  <meta name="description" content="A coconut crab drags a saucepan in hopeless circles, and each clang and spill rewrites the music of the next lap.">
  <link rel="icon" href="/icon.svg">
  <title>The Great Saucepan Getaway</title>
  %SCRIPTS%
  %STYLES%
</head>
<body></body>
</html>
