<!doctype html>
<html lang="en">
<head>
  <meta charset="utf-8">
  <meta name="viewport" content="width=device-width, initial-scale=1">
  <title>Smile for the Camera</title>
  <meta name="description" content="A row of teeth plays a school march while one loose note wobbles toward disaster.">
  <link rel="icon" href="/tooth.svg">
  %SCRIPTS%
  %STYLES%
</head>
<body></body>
</html>
