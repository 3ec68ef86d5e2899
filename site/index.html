<!doctype html>
<html lang="en">
<head>
  <meta charset="utf-8">
  <meta name="viewport" content="width=device-width, initial-scale=1">
  <title>Flotation Cell Duty Board</title>
  <meta name="description" content="Move a copper plant's flotation tanks between duties, and see the trade between purity and copper lost.">
  <link rel="icon" href="/icon.svg">
  %SCRIPTS%
  %STYLES%
</head>
<body></body>
</html>
