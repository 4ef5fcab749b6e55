<!doctype html>
<html lang="en">
<head>
  <meta charset="utf-8">
  <meta name="viewport" content="width=device-width, initial-scale=1">
  <meta name="description" content="Care for a sock, and watch it raise a smaller one exactly as it thinks you would.">
  <title>Your Pet's Pet</title>
  %SCRIPTS%
  %STYLES%
</head>
<body></body>
</html>
