 CDX a b m s k r
http://a.org/u/6 20100101000000 warc/revisit - AAA -
