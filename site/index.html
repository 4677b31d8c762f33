<!doctype html>
<html lang="en">
<head>
  <meta charset="utf-8">
  <meta name="viewport" content="width=device-width, initial-scale=1">
  <!-- Otherwise an iPhone makes call links of its own out of plain text. -->
  <meta name="format-detection" content="telephone=no">
  <title>Plumbers Your Friends Trust</title>
  %SCRIPTS%
  %STYLES%
</head>
<body></body>
</html>
