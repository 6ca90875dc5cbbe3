<!doctype html>
<html lang="en">
<head>
  <meta charset="utf-8">
  <meta name="viewport" content="width=device-width, initial-scale=1">
  <title>Fill In the Flows</title>
  <meta name="description" content="Draw where water, energy or materials go, type the amounts you know, and have the rest deduced.">
  <link rel="icon" href="/logo.svg">
  %SCRIPTS%
  %STYLES%
</head>
<body></body>
</html>
