<!doctype html>
<html lang="en">
<head>
  <meta charset="utf-8">
  <meta name="viewport" content="width=device-width, initial-scale=1">
  <title>Timeouts Down the Call Tree</title>
  <meta name="description" content="See how retries multiply behind one page, and where callers give up too soon.">
  %SCRIPTS%
  %STYLES%
</head>
<body></body>
</html>
