<!doctype html>
<html lang="en">
<head>
  <meta charset="utf-8">
  <meta name="viewport" content="width=device-width, initial-scale=1">
  <title>The Sea She Holds In</title>
  <meta name="description" content="A one-button game, in which a selkie holds her breath to flood a sleeping circus.">
  %SCRIPTS%
  %STYLES%
</head>
<body></body>
</html>
