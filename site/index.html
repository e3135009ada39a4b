<!doctype html>
<html lang="en">
<head>
  <meta charset="utf-8">
  <meta name="viewport" content="width=device-width, initial-scale=1">
  <title>Down to the Spit</title>
  <meta name="description" content="Bet the cash box on one cone of kebab meat, and sell it before closing.">
  %SCRIPTS%
  %STYLES%
</head>
<body></body>
</html>
