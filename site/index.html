<!doctype html>
<html lang="en">
<head>
  <meta charset="utf-8">
  <meta name="viewport" content="width=device-width, initial-scale=1">
  <title>Specimen Names Under Revision</title>
  <meta name="description" content="Relate two species checklists, and see which museum specimens can be relabeled and which need an expert.">
  %SCRIPTS%
  %STYLES%
</head>
<body></body>
</html>
