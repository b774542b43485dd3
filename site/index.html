<!doctype html>
<html lang="en">
<head>
  <meta charset="utf-8">
  <meta name="viewport" content="width=device-width, initial-scale=1">
  <meta name="description" content="Stand an elephant on words. Slide her feet, and she has new words and one more leg.">
  <link rel="icon" href="icon.svg">
  <title>How Many Legs</title>
  %SCRIPTS%
  %STYLES%
</head>
<body></body>
</html>
