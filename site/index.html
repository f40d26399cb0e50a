<!doctype html>
<html lang="en">
<head>
  <meta charset="utf-8">
  <meta name="viewport" content="width=device-width, initial-scale=1">
  <meta name="description" content="Count the till, find out why it's short, and see what to leave, bank and hand to the courier.">
  <link rel="icon" href="/icon.svg">
  <title>Till Cash-Up</title>
  %SCRIPTS%
  %STYLES%
</head>
<body></body>
</html>
