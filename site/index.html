<!doctype html>
<html lang="en">
<head>
  <meta charset="utf-8">
  <meta name="viewport" content="width=device-width, initial-scale=1">
  <meta name="description" content="Two farmers steer a stray airship's anchor through a field of wheat. One cuts, and the other chooses.">
  <link rel="icon" href="icon.svg">
  <title>The Anchor in the Wheat</title>
  %SCRIPTS%
  %STYLES%
</head>
<body></body>
</html>
