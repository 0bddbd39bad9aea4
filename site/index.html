<!doctype html>
<html lang="en">
<head>
  <meta charset="utf-8">
  <meta name="viewport" content="width=device-width, initial-scale=1">
  <title>A Glove Full of Water</title>
  <meta name="description" content="Dip a rubber glove, fill it at the faucet, and squeeze it to see which finger balloons.">
  %SCRIPTS%
  %STYLES%
</head>
<body></body>
</html>
