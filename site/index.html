<!doctype html>
<html lang="en">
<head>
  <meta charset="utf-8">
  <meta name="viewport" content="width=device-width, initial-scale=1">
  <meta name="description" content="Trail liquid clay onto a coasting plate, and turn your wiggles into seamless borders.">
  <title>Slip on the Kick Wheel</title>
  %SCRIPTS%
  %STYLES%
</head>
<body></body>
</html>
