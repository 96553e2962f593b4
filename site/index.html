<!doctype html>
<html lang="en">
<head>
  <meta charset="utf-8">
  <meta name="viewport" content="width=device-width, initial-scale=1">
  <title>The Living Sampler</title>
  <meta name="description" content="Stitch animals and plants that come alive and make more thread.">
  %SCRIPTS%
  %STYLES%
</head>
<body></body>
</html>
