<!doctype html>
<html lang="en">
<head>
  <meta charset="utf-8">
  <meta name="viewport" content="width=device-width, initial-scale=1">
  <title>Are These Words Related</title>
  <meta name="description" content="Compare word lists from related languages. Each verdict teaches a table of sound correspondences, which proposes less obvious relatives.">
  <link rel="icon" href="/icon.svg">
  %SCRIPTS%
  %STYLES%
</head>
<body></body>
</html>
