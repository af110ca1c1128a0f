<!doctype html>
<html lang="en">
<head>
  <meta charset="utf-8">
  <meta name="viewport" content="width=device-width, initial-scale=1">
  <meta name="description" content="Thousands of moths embroider a night street as they search for a scent.">
  <title>Violet Plume</title>
  %SCRIPTS%
  %STYLES%
</head>
<body></body>
</html>
