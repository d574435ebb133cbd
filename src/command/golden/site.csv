url,timestamp,status,location
http://a.org/,2010-01-01,200,
http://a.org/old/1.htm,2008-01-01,301,/
http://a.org/old/2.htm,2009-01-01,301,/
http://a.org/old/3.htm,2007-01-01,301,/
http://a.org/cal/1,2010-01-01,302,/
http://a.org/cal/2,2010-01-01,302,/cal/1
http://a.org/cal/3,2010-01-01,302,/cal/2
http://a.org/shop,2010-01-01,302,/sorry
http://a.org/sorry,2010-01-01,200,
http://a.org/gone,2010-01-01,404,
http://a.org/p,2005-01-01,302,/q
http://a.org/q,2010-01-01,302,/p
http://a.org/in,2010-01-01,301,/q
http://a.org/u/1,2010-01-01,301,
http://a.org/u/2,2010-01-01,301,http:/b
http://A.org/u/3,2010-01-01,301,http://a.org/u/3
http://a.org/u/4,2015-01-01,200,
http://a.org/lost,2010-01-01,301,/u/5
