<!doctype html>
<html lang="en">
<head>
  <meta charset="utf-8">
  <meta name="viewport" content="width=device-width, initial-scale=1">
  <title>Forward or Backward</title>
  <meta name="description" content="Is this clip of crumbling grains running in reverse? Find how little change you need to sense the direction of time.">
  %SCRIPTS%
  %STYLES%
</head>
<body></body>
</html>
