<!doctype html>
<html lang="en">
<head>
  <meta charset="utf-8">
  <meta name="viewport" content="width=device-width, initial-scale=1">
  <title>The Walking Washer</title>
  <meta name="description" content="Walk a shuddering washing machine across a launderette, using only its drum speed.">
  <meta name="theme-color" content="#13222f">
  <link rel="icon" href="/icon.svg">
  %SCRIPTS%
  %STYLES%
</head>
<body></body>
</html>
