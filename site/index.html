<!doctype html>
<html lang="en">
<head>
  <meta charset="utf-8">
  <meta name="viewport" content="width=device-width, initial-scale=1">
  <title>Low Bridge, Small Letters</title>
  <meta name="description" content="Type a canal boat through a tunnel where tall letters strike the roof and letters with tails scrape the rocks.">
  <link rel="icon" href="/icon.svg">
  %SCRIPTS%
  %STYLES%
</head>
<body></body>
</html>
