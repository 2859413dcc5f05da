<!doctype html>
<html lang="en">
<head>
  <meta charset="utf-8">
  <meta name="viewport" content="width=device-width, initial-scale=1">
  <meta name="description" content="Read the winds from a volcano's steam rings, and float the mail down to the right villages.">
  <link rel="icon" href="/icon.svg">
  <title>Balloon Post by Steam Ring</title>
  %SCRIPTS%
  %STYLES%
</head>
<body></body>
</html>
