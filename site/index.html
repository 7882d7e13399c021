<!doctype html>
<html lang="en">
<head>
  <meta charset="utf-8">
  <meta name="viewport" content="width=device-width, initial-scale=1">
  <title>Witnessed Ceremony Script</title>
  <meta name="description" content="A read-aloud script for an election key ceremony, which follows every bag, card and custodian.">
  %SCRIPTS%
  %STYLES%
</head>
<body></body>
</html>
