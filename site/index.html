<!doctype html>
<html lang="en">
<head>
  <meta charset="utf-8">
  <meta name="viewport" content="width=device-width, initial-scale=1">
  <title>Stamp Now, Eat Later</title>
  <meta name="description" content="A rhythm game played by ear. Every flamingo footstep stirs up a note to catch a few beats later.">
  %SCRIPTS%
  %STYLES%
</head>
<body></body>
</html>
