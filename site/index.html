<!doctype html>
<html lang="en">
<head>
  <meta charset="utf-8">
  <meta name="viewport" content="width=device-width, initial-scale=1">
  <title>Who Owns This Company</title>
  <meta name="description" content="Follow a business's ownership through its holding companies, and declare the people who stand behind it.">
  %SCRIPTS%
  %STYLES%
</head>
<body></body>
</html>
