<!doctype html>
<html lang="en">
<head>
  <meta charset="utf-8">
  <meta name="viewport" content="width=device-width, initial-scale=1">
  <title>The Seal Trains You</title>
  <meta name="description" content="The seal is the coach today. Try moves with a ball, and work out her secret trick from nothing but her barks.">
  <meta name="theme-color" content="#12384a">
  <link rel="icon" href="icon.svg">
  %SCRIPTS%
  %STYLES%
</head>
<body></body>
</html>
