<!doctype html>
<html lang="en">
<head>
  <meta charset="utf-8">
  <meta name="viewport" content="width=device-width, initial-scale=1">
  <meta name="description" content="A post editor that shows what a screen reader would announce, and repairs fake headings, hand-made lists and vague links.">
  <title>Heard Aloud</title>
  %SCRIPTS%
  %STYLES%
</head>
<body></body>
</html>
