<!doctype html>
<html lang="en">
<head>
  <meta charset="utf-8">
  <meta name="viewport" content="width=device-width, initial-scale=1">
  <title>Ropes and Elevator Cars</title>
  <meta name="description" content="Thread ropes through fixed and hanging pulleys, then tug one car and watch the others answer.">
  %SCRIPTS%
  %STYLES%
</head>
<body></body>
</html>
