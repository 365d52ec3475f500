<!doctype html>
<html lang="en">
<head>
  <meta charset="utf-8">
  <meta name="viewport" content="width=device-width, initial-scale=1">
  <title>Children in the Foam</title>
  <meta name="description" content="Blow, pop and rewet a raft of giant bubbles, to keep the children inside it cozy.">
  <meta name="theme-color" content="#171233">
  <link rel="icon" href="/icon.svg">
  %SCRIPTS%
  %STYLES%
</head>
<body></body>
</html>
