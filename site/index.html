<!doctype html>
<html lang="en">
<head>
  <meta charset="utf-8">
  <meta name="viewport" content="width=device-width, initial-scale=1">
  <title>Four Grandparents Chromosome Painter</title>
  <meta name="description" content="Paint three siblings' chromosomes with their grandparents, and see what follows from their matches.">
  <link rel="icon" href="/icon.svg">
  %SCRIPTS%
  %STYLES%
</head>
<body></body>
</html>
