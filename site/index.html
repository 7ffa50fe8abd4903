<!doctype html>
<html lang="en">
<head>
  <meta charset="utf-8">
  <meta name="viewport" content="width=device-width, initial-scale=1">
  <meta name="description" content="Stack bales toward the hub of a spinning station. Your only counterweight is the grain growing overhead.">
  <title>The Harvest Tower</title>
  %SCRIPTS%
  %STYLES%
</head>
<body></body>
</html>
