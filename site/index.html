<!doctype html>
<html lang="en">
<head>
  <meta charset="utf-8">
  <meta name="viewport" content="width=device-width, initial-scale=1">
  <meta name="description" content="A family recipe box that narrows bowls, spoons and handfuls into grams.">
  <link rel="icon" href="/bowl.svg">
  <title>Mother's Measures</title>
  %SCRIPTS%
  %STYLES%
</head>
<body></body>
</html>
