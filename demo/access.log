192.0.2.1 - ann [10/Oct/2000:13:55:36 -0700] "GET / HTTP/1.0" 200 2326
192.0.2.2 - - [11/Oct/2000:08:01:02 -0700] "GET /a\" 500 1 HTTP/1.0" 404 -
192.0.2.3 - - [02/Jan/2004:09:00:00 -0800] "GET / HTTP/1.1" 200 512 "Mozilla/4.0" "http://example.org/"
192.0.2.4 - - [02/Jan/2004:09:00:05 -0800] "GET /b HTTP/1.1" 200 77 "Wget/1.9" "-"
192.0.2.4 - - [02/Jan/2004:09:00:0
2011-06-30 23:59:59 -0700|192.0.2.5|301|GET /old HTTP/1.1|Mozilla/5.0 (\x22quoted\x22)
192.0.2.6 - - [05/Mar/2019:10:00:00 -0800] "GET / HTTP/2.0" 200 900 "-" "curl/7.64"
192.0.2.7 - - [05/Mar/2019:10:00:09 -0800] "GET /c HTTP/2.0" 200 31 "https://example.org/" "Mozilla/5.0"
