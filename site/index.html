<!doctype html>
<html lang="en">
<head>
  <meta charset="utf-8">
  <meta name="viewport" content="width=device-width, initial-scale=1">
  <meta name="description" content="A beneficiary form that shows who would receive what if some of the people you name died first.">
  <title>Naming Your Beneficiaries</title>
  %SCRIPTS%
  %STYLES%
</head>
<body></body>
</html>
