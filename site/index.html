<!doctype html>
<html lang="en">
<head>
  <meta charset="utf-8">
  <meta name="viewport" content="width=device-width, initial-scale=1">
  <title>Snap the Peace Brittle</title>
  <meta name="description" content="Scratch a slab of nut brittle and snap it over the table's edge, so that two feuding neighbors both get the piece they want.">
  <link rel="icon" href="/peanut.svg">
  %SCRIPTS%
  %STYLES%
</head>
<body></body>
</html>
