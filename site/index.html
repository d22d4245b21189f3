<!doctype html>
<html lang="en">
<head>
  <meta charset="utf-8">
  <meta name="viewport" content="width=device-width, initial-scale=1">
  <title>Ocean Profiles Worth Downloading</title>
  <meta name="description" content="Find the ocean casts whose good readings really cover the depths that you need.">
  %SCRIPTS%
  %STYLES%
</head>
<body></body>
</html>
