<!doctype html>
<html lang="en">
<head>
  <meta charset="utf-8">
  <meta name="viewport" content="width=device-width, initial-scale=1">
  <meta name="description" content="Shift a sumo wrestler's weight through a tournament, leaning on rivals who may give way at any moment.">
  <title>At the Edge of the Ring</title>
  %SCRIPTS%
  %STYLES%
</head>
<body></body>
</html>
