<!doctype html>
<html lang="en">
<head>
  <meta charset="utf-8">
  <!-- This holds only until the page is drawn. Then the one in src/zoom.stet takes its place. -->
  <meta name="viewport" content="width=device-width, initial-scale=1">
  <title>Bait Beyond the Reef</title>
  %SCRIPTS%
  %STYLES%
</head>
<body></body>
</html>
