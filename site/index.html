<!doctype html>
<html lang="en">
<head>
  <meta charset="utf-8">
  <meta name="viewport" content="width=device-width, initial-scale=1">
  <meta name="description" content="A daily crossword whose letters have turned invisible from the ankles up.">
  <meta name="theme-color" content="#1a1433">
  <title>Only the Feet Show</title>
  <link rel="icon" href="/icon.svg">
  %SCRIPTS%
  %STYLES%
</head>
<body></body>
</html>
