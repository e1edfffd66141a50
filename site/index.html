<!doctype html>
<html lang="en">
<head>
  <meta charset="utf-8">
  <meta name="viewport" content="width=device-width, initial-scale=1">
  <meta name="description" content="Sunrise cracks a frozen lake, and each crack’s ping races its boom through the dots of a newspaper photograph.">
  <title>Photo Finish on Ice</title>
  %SCRIPTS%
  %STYLES%
</head>
<body></body>
</html>
