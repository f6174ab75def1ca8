<!doctype html>
<html lang="en" class="light">
<head>
  <meta charset="utf-8">
  <meta name="viewport" content="width=device-width, initial-scale=1">
  <meta name="description" content="Mend a much-loved teddy bear with a few odd scraps and only just enough thread.">
  <link rel="icon" href="/patch.svg">
  <title>Patches for an Old Bear</title>
  %SCRIPTS%
  %STYLES%
</head>
<body></body>
</html>
