<!doctype html>
<html lang="en">
<head>
  <meta charset="utf-8">
  <meta name="viewport" content="width=device-width, initial-scale=1">
  <title>Jellyfish at the Intake</title>
  <meta name="description" content="A word game. Spell words through the jellyfish on a power station’s water screens, and keep the town lit until dawn.">
  <meta name="theme-color" content="#0b1424">
  <link rel="icon" href="/icon.svg">
  %SCRIPTS%
  %STYLES%
</head>
<body></body>
</html>
