url,timestamp,status,location
http://example.org/prices.htm,2010-01-12,302,/sorry
http://example.org/sorry,2010-02-01,200,
