<!doctype html>
<meta charset="utf-8">
<title>Listening tests</title>
<body><script type="module" src="tests.js"></script></body>
