<!doctype html>
<html lang="en">
<head>
  <meta charset="utf-8">
  <meta name="viewport" content="width=device-width, initial-scale=1">
  <title>The Crystal Cluster Pen</title>
  <meta name="description" content="Each rough stroke hardens into a faceted crystal. Turn the cluster, and save it as line art.">
  <link rel="icon" href="/icon.svg">
  %SCRIPTS%
  %STYLES%
</head>
<body></body>
</html>
