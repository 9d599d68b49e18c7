.outlook { margin-top: 0.3rem }
.outlook a { text-decoration: none }
.outlook a:hover { text-decoration: underline }
.status { white-space: normal }
