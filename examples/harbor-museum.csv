url,timestamp,status,location
http://harbor-museum.example/,2003-04-11,200,
http://harbor-museum.example/,2011-09-02,200,
http://harbor-museum.example/,2016-05-20,301,https://harbor-museum.example/
https://harbor-museum.example/,2016-05-20,200,
http://harbor-museum.example/index.html,2003-04-11,200,
http://harbor-museum.example/index.html,2011-03-14,301,/
http://harbor-museum.example/welcome.htm,2004-02-09,302,/index.html
http://harbor-museum.example/splash.swf.html,2003-06-30,302,/welcome.htm
http://harbor-museum.example/home.php,2011-01-25,301,/
http://www.harbor-museum.example/,2010-11-08,301,http://harbor-museum.example/
http://harbor-museum.example/guestbook.cgi?page=1,2011-04-10,302,/home.php
http://harbor-museum.example/guestbook.cgi?page=2,2011-02-24,302,/home.php
http://harbor-museum.example/guestbook.cgi?page=3,2011-07-16,302,/home.php
http://harbor-museum.example/guestbook.cgi?page=4,2011-03-03,302,/home.php
http://harbor-museum.example/guestbook.cgi?page=5,2011-02-01,302,/home.php
http://harbor-museum.example/guestbook.cgi?page=6,2011-07-18,302,/home.php
http://harbor-museum.example/guestbook.cgi?page=7,2011-05-26,302,/home.php
http://harbor-museum.example/guestbook.cgi?page=8,2011-01-08,302,/home.php
http://harbor-museum.example/guestbook.cgi?page=9,2011-09-18,302,/home.php
http://harbor-museum.example/guestbook.cgi?page=10,2011-06-09,302,/home.php
http://harbor-museum.example/guestbook.cgi?page=11,2011-03-27,302,/home.php
http://harbor-museum.example/guestbook.cgi?page=12,2011-02-09,302,/home.php
http://harbor-museum.example/guestbook.cgi?page=13,2011-04-01,302,/home.php
http://harbor-museum.example/guestbook.cgi?page=14,2011-11-26,302,/home.php
http://harbor-museum.example/guestbook.cgi?page=15,2011-05-26,302,/home.php
http://harbor-museum.example/guestbook.cgi?page=16,2011-05-07,302,/home.php
http://harbor-museum.example/guestbook.cgi?page=17,2011-03-10,302,/home.php
http://harbor-museum.example/guestbook.cgi?page=18,2011-05-21,302,/home.php
http://harbor-museum.example/collection/,2011-08-17,200,
http://harbor-museum.example/catalog/,2010-06-01,301,/collection/
http://harbor-museum.example/catalog/item-101.html,2010-12-28,301,/catalog/
http://harbor-museum.example/catalog/item-102.html,2010-06-03,301,/catalog/
http://harbor-museum.example/catalog/item-103.html,2010-10-11,301,/catalog/
http://harbor-museum.example/catalog/item-104.html,2010-11-13,301,/catalog/
http://harbor-museum.example/catalog/item-105.html,2010-09-08,301,/catalog/
http://harbor-museum.example/catalog/item-106.html,2010-03-08,301,/catalog/
http://harbor-museum.example/catalog/item-107.html,2010-08-09,301,/catalog/
http://harbor-museum.example/catalog/item-108.html,2010-02-27,301,/catalog/
http://harbor-museum.example/catalog/item-109.html,2010-09-27,301,/catalog/
http://harbor-museum.example/catalog/item-110.html,2010-05-01,301,/catalog/
http://harbor-museum.example/catalog/item-111.html,2010-05-19,301,/catalog/
http://harbor-museum.example/catalog/item-112.html,2010-12-10,301,/catalog/
http://harbor-museum.example/catalog/item-113.html,2010-09-07,301,/catalog/
http://harbor-museum.example/catalog/item-114.html,2010-07-14,301,/catalog/
http://harbor-museum.example/catalog/item-115.html,2010-10-10,301,/catalog/
http://harbor-museum.example/catalog/item-116.html,2010-07-15,301,/catalog/
http://harbor-museum.example/catalog/item-117.html,2010-03-08,301,/catalog/
http://harbor-museum.example/catalog/item-118.html,2010-05-09,301,/catalog/
http://harbor-museum.example/catalog/item-119.html,2010-01-03,301,/catalog/
http://harbor-museum.example/catalog/item-120.html,2010-01-15,301,/catalog/
http://harbor-museum.example/catalog/item-121.html,2010-11-09,301,/catalog/
http://harbor-museum.example/catalog/item-122.html,2010-09-18,301,/catalog/
http://harbor-museum.example/catalog/item-123.html,2010-11-16,301,/catalog/
http://harbor-museum.example/catalog/item-124.html,2010-12-11,301,/catalog/
http://harbor-museum.example/catalog/item-125.html,2010-03-22,301,/catalog/
http://harbor-museum.example/catalog/item-126.html,2010-04-03,301,/catalog/
http://harbor-museum.example/catalog/item-127.html,2010-07-07,301,/catalog/
http://harbor-museum.example/catalog/item-128.html,2010-11-21,301,/catalog/
http://harbor-museum.example/catalog/item-129.html,2010-08-09,301,/catalog/
http://harbor-museum.example/catalog/item-130.html,2010-03-12,301,/catalog/
http://harbor-museum.example/catalog/item-131.html,2010-07-24,301,/catalog/
http://harbor-museum.example/catalog/item-132.html,2010-10-11,301,/catalog/
http://harbor-museum.example/catalog/item-133.html,2010-11-18,301,/catalog/
http://harbor-museum.example/catalog/item-134.html,2010-04-11,301,/catalog/
http://harbor-museum.example/ships/brig.htm,2004-01-23,301,/collection/
http://harbor-museum.example/ships/ketch.htm,2004-05-25,301,/collection/
http://harbor-museum.example/ships/schooner.htm,2004-02-11,301,/collection/
http://harbor-museum.example/ships/sloop.htm,2004-05-15,301,/collection/
http://harbor-museum.example/ships/trawler.htm,2004-01-12,301,/collection/
http://harbor-museum.example/ships/tug.htm,2004-05-24,301,/collection/
http://harbor-museum.example/ships/yawl.htm,2005-01-11,301,/collection/
http://harbor-museum.example/search.cgi,2011-02-12,302,/collection/
http://harbor-museum.example/news.php?id=1,2011-05-11,301,/news/2011/story-1/
http://harbor-museum.example/news/2011/story-1/,2011-03-25,200,
http://harbor-museum.example/news.php?id=2,2011-11-14,301,/news/2011/story-2/
http://harbor-museum.example/news/2011/story-2/,2011-10-22,200,
http://harbor-museum.example/news.php?id=3,2011-02-10,301,/news/2011/story-3/
http://harbor-museum.example/news/2011/story-3/,2011-10-07,200,
http://harbor-museum.example/news.php?id=4,2011-08-10,301,/news/2011/story-4/
http://harbor-museum.example/news/2011/story-4/,2011-03-09,200,
http://harbor-museum.example/news.php?id=5,2011-07-20,301,/news/2011/story-5/
http://harbor-museum.example/news/2011/story-5/,2011-03-11,200,
http://harbor-museum.example/news.php?id=6,2011-10-01,301,/news/2011/story-6/
http://harbor-museum.example/news/2011/story-6/,2011-06-02,200,
http://harbor-museum.example/news.php?id=7,2011-08-06,301,/news/2011/story-7/
http://harbor-museum.example/news/2011/story-7/,2011-06-26,200,
http://harbor-museum.example/news.php?id=8,2011-06-10,301,/news/2011/story-8/
http://harbor-museum.example/news/2011/story-8/,2011-10-04,200,
http://harbor-museum.example/news.php?id=9,2011-08-07,301,/news/2011/story-9/
http://harbor-museum.example/news/2011/story-9/,2011-07-07,200,
http://harbor-museum.example/news.php?id=10,2011-02-02,301,/news/2011/story-10/
http://harbor-museum.example/news/2011/story-10/,2011-01-02,200,
http://harbor-museum.example/news.php?id=11,2011-12-06,301,/news/2011/story-11/
http://harbor-museum.example/news/2011/story-11/,2011-10-22,200,
http://harbor-museum.example/news.php?id=12,2011-03-20,301,/news/2011/story-12/
http://harbor-museum.example/news/2011/story-12/,2011-01-18,200,
http://harbor-museum.example/visit/,2012-01-15,200,
http://harbor-museum.example/hours.htm,2005-03-03,301,/visit/
http://harbor-museum.example/directions.htm,2011-10-10,301,/visit/
http://harbor-museum.example/about/,2011-07-07,200,
http://harbor-museum.example/shop/,2006-12-01,200,
http://harbor-museum.example/shop/,2011-04-19,410,
http://harbor-museum.example/giftshop.htm,2006-11-20,301,/shop/
http://harbor-museum.example/cart.php?sku=7,2011-08-19,302,/shop/
http://harbor-museum.example/cart.php?sku=14,2011-04-11,302,/shop/
http://harbor-museum.example/cart.php?sku=21,2011-01-04,302,/shop/
http://harbor-museum.example/cart.php?sku=28,2011-09-10,302,/shop/
http://harbor-museum.example/cart.php?sku=35,2011-07-21,302,/shop/
http://harbor-museum.example/cart.php?sku=42,2011-04-16,302,/shop/
http://harbor-museum.example/cart.php?sku=49,2011-04-08,302,/shop/
http://harbor-museum.example/cart.php?sku=56,2011-08-14,302,/shop/
http://harbor-museum.example/cart.php?sku=63,2011-08-02,302,/shop/
http://harbor-museum.example/tours/lighthouse,2010-05-05,404,
http://harbor-museum.example/lighthouse.htm,2009-12-12,301,/tours/lighthouse
http://harbor-museum.example/forum/,2009-08-08,500,
http://harbor-museum.example/members/,2010-03-02,302,/login
http://harbor-museum.example/login,2010-03-02,302,/session/new
http://harbor-museum.example/session/new,2007-01-16,302,/members/
http://harbor-museum.example/join.htm,2010-04-22,301,/members/
http://harbor-museum.example/members/profile/1,2010-04-14,302,/login
http://harbor-museum.example/members/profile/2,2010-08-08,302,/login
http://harbor-museum.example/members/profile/3,2010-11-14,302,/login
http://harbor-museum.example/members/profile/4,2010-04-16,302,/login
http://harbor-museum.example/members/profile/5,2010-04-02,302,/login
http://harbor-museum.example/members/profile/6,2010-01-09,302,/login
http://harbor-museum.example/events,2008-09-09,301,/events/
http://harbor-museum.example/events/,2011-06-21,301,/events
http://harbor-museum.example/whats-on.htm,2008-10-30,301,/events
http://harbor-museum.example/print,2009-02-02,302,/print
http://harbor-museum.example/donate,2010-12-24,302,https://giving.example/harbor
http://harbor-museum.example/friends.htm,2005-05-15,301,/donate
http://harbor-museum.example/newsletter/2002.pdf,2010-05-08,301,/archive/newsletters
http://harbor-museum.example/newsletter/2003.pdf,2010-09-07,301,/archive/newsletters
http://harbor-museum.example/newsletter/2004.pdf,2010-04-14,301,/archive/newsletters
http://harbor-museum.example/newsletter/2005.pdf,2010-05-05,301,/archive/newsletters
http://harbor-museum.example/newsletter/2006.pdf,2010-06-02,301,/archive/newsletters
http://harbor-museum.example/newsletter/2007.pdf,2010-06-19,301,/archive/newsletters
http://harbor-museum.example/newsletter/2008.pdf,2010-02-19,301,/archive/newsletters
http://harbor-museum.example/newsletter/2009.pdf,2010-07-21,301,/archive/newsletters
http://harbor-museum.example/archive/newsletters,2014-02-11,200,
http://harbor-museum.example/webcam,2006-07-04,302,
