 CDX N b a m s k r M S V g
dns:harbor-museum.example 20090301115900 dns:harbor-museum.example text/dns 1 QJ5T - - 60 0 2009.warc.gz
example,harbor-museum)/start 20090301120000 http://harbor-museum.example/start text/html 301 3I42 / - 310 60 2009.warc.gz
example,harbor-museum)/start 20120301120000 http://harbor-museum.example/start warc/revisit - 3I42 - - 280 0 2012.warc.gz
example,harbor-museum)/tides 20120301120100 http://harbor-museum.example/tides warc/revisit - X7KD - - 280 280 2012.warc.gz
