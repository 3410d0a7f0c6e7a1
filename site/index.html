<!doctype html>
<html lang="en">
<head>
  <meta charset="utf-8">
  <meta name="viewport" content="width=device-width, initial-scale=1">
  <meta name="description" content="Paste a concrete batch ticket to see where its water came from, and how much more may be added.">
  <link rel="icon" href="/icon.svg">
  <title>Concrete Ticket Explained</title>
  %SCRIPTS%
  %STYLES%
</head>
<body></body>
</html>
