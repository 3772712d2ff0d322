<!doctype html>
<html lang="en">
<head>
  <meta charset="utf-8">
  <meta name="viewport" content="width=device-width, initial-scale=1">
  <title>The Cat Helps Write</title>
  <meta name="description" content="A word game. Keep writing while a cat stamps letters on the page, and make every paw print look intended.">
  %SCRIPTS%
  %STYLES%
</head>
<body></body>
</html>
