<!doctype html>
<html lang="en">
<head>
  <meta charset="utf-8">
  <meta name="viewport" content="width=device-width, initial-scale=1">
  <title>The Slipping Ladder</title>
  <meta name="description" content="Kick the feet from under chalk-tipped ladders, and compare their fall with the textbook.">
  %SCRIPTS%
  %STYLES%
</head>
<body></body>
</html>
