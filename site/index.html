<!doctype html>
<html lang="en">
<head>
  <meta charset="utf-8">
  <meta name="viewport" content="width=device-width, initial-scale=1">
  <title>Knocking Off the Corners</title>
  <meta name="description" content="Set chisels along a hillside, and let the hill carve your millstone.">
  %SCRIPTS%
  %STYLES%
</head>
<body></body>
</html>
