<!doctype html>
<html lang="en">
<head>
  <meta charset="utf-8">
  <meta name="viewport" content="width=device-width, initial-scale=1">
  <title>Never the Top Orange</title>
  <meta name="description" content="Keep a grocer's pyramids standing while shoppers pull from the middle.">
  <link rel="icon" href="/orange.svg" type="image/svg+xml">
  %SCRIPTS%
  %STYLES%
</head>
<body></body>
</html>
