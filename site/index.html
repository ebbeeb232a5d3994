<!doctype html>
<html lang="en">
<head>
  <meta charset="utf-8">
  <meta name="viewport" content="width=device-width, initial-scale=1">
  <title>Rebuilding the Old Server</title>
  <meta name="description" content="Replace a failed disk in the busiest week of an accounting office, and lose nothing.">
  %SCRIPTS%
  %STYLES%
</head>
<body></body>
</html>
