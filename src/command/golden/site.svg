<svg xmlns='http://www.w3.org/2000/svg' width='1360' height='1154' viewBox='0 0 1360 1154'>
<title>Where 20 addresses ended up on 2012-06-30</title>
<style>
svg { color: #4b5560; font-family: "Liberation Sans", Helvetica, Arial, sans-serif }
text { fill: #222a31 }
.page { color: #12796f }
.dead_end { color: #b5352b }
.endless { color: #6a48b8 }
.unknown { color: #6b7580 }
.marked { color: #d98200 }
.paper { fill: #f5f2ea }
.card { fill: #fff; stroke: currentColor; stroke-opacity: .25 }
.solid { fill: currentColor }
.hollow { fill: #fff; stroke: currentColor; stroke-width: 1.8 }
.glyph { fill: none; stroke: #fff; stroke-width: 1.3; stroke-linecap: round; stroke-linejoin: round }
.bold { stroke-width: 2.6 }
.hop { fill: none; stroke: currentColor }
.marked .hop { stroke-dasharray: 7 4 }
.leaf { fill: currentColor; fill-opacity: .16 }
.ribs, .ripple { fill: none; stroke: currentColor; stroke-width: 1 }
.title, .name, .detail, .share { font-family: "DejaVu Sans Mono", Menlo, Consolas, monospace }
.title { font-size: 13px; font-weight: bold }
.name { font-size: 12px }
.detail { font-size: 10px; fill: #66707a }
.share { font-size: 13px }
.gap { fill: #a85f00; font-weight: bold }
.query { font-size: 15px; font-weight: bold; text-anchor: middle; fill: currentColor }
.count { font-size: 20px; font-weight: bold; text-anchor: end; fill: currentColor }
.headline { font-size: 28px; font-weight: bold }
.section { font-size: 19px; font-weight: bold; fill: currentColor }
.note { font-size: 14px; font-weight: normal; fill: #59636d }
</style>
<rect class='paper' width='1360' height='1154'/>
<g transform='translate(32 0)'>
<text class='headline' y='56'>Where 20 addresses ended up on 2012-06-30</text><text class='note' y='82'>Addresses that begin with / are on http://a.org</text>
<g transform='translate(0 100)'><rect class='solid page' x='0' width='453' height='16'><title>Pages: 7 addresses</title></rect><g transform='translate(0 36)'><circle class='solid page' cx='5' cy='-5' r='5'/><text class='share' x='16'>Pages 35%</text></g><rect class='solid dead_end' x='453' width='195' height='16'><title>Dead ends: 3 addresses</title></rect><g transform='translate(453 36)'><circle class='solid dead_end' cx='5' cy='-5' r='5'/><text class='share' x='16'>Dead ends 15%</text></g><rect class='solid endless' x='648' width='194' height='16'><title>Loops: 3 addresses</title></rect><g transform='translate(648 36)'><circle class='solid endless' cx='5' cy='-5' r='5'/><text class='share' x='16'>Loops 15%</text></g><rect class='solid unknown' x='842' width='454' height='16'><title>Unknown: 7 addresses</title></rect><g transform='translate(842 36)'><circle class='solid unknown' cx='5' cy='-5' r='5'/><text class='share' x='16'>Unknown 35%</text></g></g>
<g transform='translate(0 178)'><g transform='translate(0 0)'><g transform='translate(38 0)'><circle class='hollow' r='4.5'/></g><text class='note' x='54' y='5'>one address</text></g><g transform='translate(167 0)'><g transform='translate(44 0)'><path class='leaf' d='M0 0L-27.3 -16.7L-29.9 -11.5L-31.5 -5.8L-32.0 0.0L-31.5 5.8L-29.9 11.5L-27.3 16.7z'/><path class='ribs' d='M0 0L-27.3 -16.7M0 0L-29.9 -11.5M0 0L-31.5 -5.8M0 0L-32.0 0.0M0 0L-31.5 5.8M0 0L-29.9 11.5M0 0L-27.3 16.7'/></g><text class='note' x='54' y='5'>similar addresses, with their count</text></g><g transform='translate(502 0)'><g transform='translate(40 0)'><path class='ribs' d='M0 0H-32'/><g transform='translate(0 0)'><circle class='hollow' r='4.5'/></g><g transform='translate(-14 0)'><circle class='hollow' r='4.5'/></g><g transform='translate(-28 0)'><circle class='hollow' r='4.5'/></g></g><text class='note' x='54' y='5'>a chain of similar addresses</text></g><g transform='translate(788 0)'><path class='hop' stroke-width='2' d='M0 0H40'/><g transform='translate(40 0)'><path class='solid' d='M-5-5.5 6 0-5 5.5-3 0z' transform='rotate(0) scale(1.00)'/></g><text class='note' x='54' y='5'>forwards to</text></g><g transform='translate(955 0)'><g class='marked'><path class='hop' stroke-width='2' d='M0 0H40'/><g transform='translate(40 0)'><path class='solid' d='M-5-5.5 6 0-5 5.5-3 0z' transform='rotate(0) scale(1.00)'/></g></g><text class='note' x='54' y='5'>joins captures made 3 years or more apart</text></g></g>
<g transform='translate(0 240)'><g class='page'><text class='section'>Pages<tspan class='note' dx='12'>7 addresses, ending at a page that answered</tspan></text></g>
</g><g transform='translate(0 256)'><g class='page'><rect class='card' width='532' height='162' rx='10'/>
<g><title>http://a.org/</title><g transform='translate(29 29)'><circle class='solid' r='13'/><path class='glyph' d='M-4.5-6.5h6l3 3v10h-9zM-2 0h4M-2 3h4'/></g>
<text class='title' x='52' y='26'>/</text><text class='detail' x='52' y='42'>200 · 2010-01-01</text></g>
<text class='count' x='516' y='35'>7</text>
<g transform='translate(299 102)'><g class='plain'><title>http://a.org/cal/1 → http://a.org/
http://a.org/cal/2 → http://a.org/cal/1
http://a.org/cal/3 → http://a.org/cal/2</title><path class='hop' stroke-width='2.2' d='M-251 -22H-56C-28 -22 -28 0 0 0'/><g transform='translate(-60 -22)'><path class='solid' d='M-5-5.5 6 0-5 5.5-3 0z' transform='rotate(0) scale(1.02)'/></g><g transform='translate(-251 -22)'><path class='ribs' d='M0 0H-32'/><g transform='translate(0 0)'><circle class='hollow' r='4.5'/></g><g transform='translate(-14 0)'><circle class='hollow' r='4.5'/></g><g transform='translate(-28 0)'><circle class='hollow' r='4.5'/></g></g><g text-anchor='start'>
<text class='name' font-weight='bold' x='-242' y='-29'>3 × /cal/* in a chain</text>
<text class='detail' x='-242' y='-7'>302 · 2010-01-01</text></g></g>
<g class='plain'><title>http://a.org/old/1.htm → http://a.org/
http://a.org/old/2.htm → http://a.org/</title><path class='hop' stroke-width='1.9' d='M185 0H56C28 0 28 0 0 0'/><g transform='translate(60 0)'><path class='solid' d='M-5-5.5 6 0-5 5.5-3 0z' transform='rotate(180) scale(0.99)'/></g><g transform='translate(185 0)'><path class='leaf' d='M0 0L27.3 -16.7L27.3 16.7z'/><path class='ribs' d='M0 0L27.3 -16.7M0 0L27.3 16.7'/></g><g text-anchor='end'>
<text class='name' font-weight='bold' x='176' y='-7'>2 × /old/*.htm</text>
<text class='detail' x='176' y='15'>301 · 2008–2009</text></g></g>
<g class='marked'><title>http://a.org/old/3.htm → http://a.org/</title><path class='hop' stroke-width='1.4' d='M-278 22H-56C-28 22 -28 0 0 0'/><g transform='translate(-60 22)'><path class='solid' d='M-5-5.5 6 0-5 5.5-3 0z' transform='rotate(0) scale(0.93)'/></g><g transform='translate(-278 22)'><circle class='hollow' r='4.5'/></g><g text-anchor='start'>
<text class='name' font-weight='normal' x='-269' y='15'>/old/3.htm</text>
<text class='detail' x='-269' y='37'>301 · 2007-01-01 · <tspan class='gap'>3 years apart</tspan></text></g></g>
<g><title>http://a.org/</title><circle class='solid' r='13'/><path class='glyph' d='M-4.5-6.5h6l3 3v10h-9zM-2 0h4M-2 3h4'/></g></g></g></g><g transform='translate(0 470)'><g class='dead_end'><text class='section'>Dead ends<tspan class='note' dx='12'>3 addresses, ending at a captured error</tspan></text></g>
</g><g transform='translate(0 486)'><g class='dead_end'><rect class='card' width='270' height='118' rx='10'/>
<g><title>http://a.org/sorry</title><g transform='translate(29 29)'><rect class='solid' x='-12' y='-12' width='24' height='24' rx='4'/><path class='glyph bold' d='M-5-5 5 5M5-5-5 5'/></g>
<text class='title' x='52' y='26'>/sorry</text><text class='detail' x='52' y='42'>200 error page · 2010-01-01</text></g>
<text class='count' x='254' y='35'>2</text>
<g transform='translate(215 80)'><g class='plain'><title>http://a.org/shop → http://a.org/sorry</title><path class='hop' stroke-width='1.4' d='M-173 0H-49C-24 0 -24 0 0 0'/><g transform='translate(-53 0)'><path class='solid' d='M-5-5.5 6 0-5 5.5-3 0z' transform='rotate(0) scale(0.93)'/></g><g transform='translate(-173 0)'><circle class='hollow' r='4.5'/></g><g text-anchor='start'>
<text class='name' font-weight='normal' x='-164' y='-7'>/shop</text>
<text class='detail' x='-164' y='15'>302 · 2010-01-01</text></g></g>
<g><title>http://a.org/sorry</title><rect class='solid' x='-12' y='-12' width='24' height='24' rx='4'/><path class='glyph bold' d='M-5-5 5 5M5-5-5 5'/></g></g></g></g><g transform='translate(284 486)'><g class='dead_end'><rect class='card' width='203' height='58' rx='10'/>
<g><title>http://a.org/gone</title><g transform='translate(29 29)'><rect class='solid' x='-12' y='-12' width='24' height='24' rx='4'/><path class='glyph bold' d='M-5-5 5 5M5-5-5 5'/></g>
<text class='title' x='52' y='26'>/gone</text><text class='detail' x='52' y='42'>404 · 2010-01-01</text></g>
<text class='count' x='187' y='35'>1</text>
</g></g><g transform='translate(0 656)'><g class='endless'><text class='section'>Loops<tspan class='note' dx='12'>3 addresses, forwarded forever</tspan></text></g>
</g><g transform='translate(0 672)'><g class='endless'><rect class='card' width='774' height='166' rx='10'/>
<g><title>http://a.org/p → http://a.org/q</title><g transform='translate(29 29)'><circle class='hop' r='10' stroke-width='3'/><path class='solid' d='M-3-16 6-10-3-4z'/></g>
<text class='title' x='52' y='26'>/p</text><text class='detail' x='52' y='42'>a loop of 2 hops</text></g>
<text class='count' x='758' y='35'>3</text>
<g transform='translate(307 104)'><g class='plain'><title>http://a.org/in → http://a.org/q</title><path class='hop' stroke-width='1.4' d='M446 0H322C306 0 306 0 291 0'/><g transform='translate(326 0)'><path class='solid' d='M-5-5.5 6 0-5 5.5-3 0z' transform='rotate(180) scale(0.93)'/></g><g transform='translate(446 0)'><circle class='hollow' r='4.5'/></g><g text-anchor='end'>
<text class='name' font-weight='normal' x='437' y='-7'>/in</text>
<text class='detail' x='437' y='15'>301 · 2010-01-01</text></g></g>
<g class='marked'><path class='hop' stroke-width='3' d='M-46 0A46 46 0 0 1 0 -46A46 46 0 0 1 46 0'/><g transform='translate(0 -46)'><path class='solid' d='M-5-5.5 6 0-5 5.5-3 0z' transform='rotate(0) scale(1.13)'/></g></g>
<g class='marked'><path class='hop' stroke-width='3' d='M46 0A46 46 0 0 1 0 46A46 46 0 0 1 -46 0'/><g transform='translate(0 46)'><path class='solid' d='M-5-5.5 6 0-5 5.5-3 0z' transform='rotate(180) scale(1.13)'/></g></g>
<g><title>http://a.org/p → http://a.org/q</title><path class='ribs' d='M-72 0H-46'/><g transform='translate(-46 0)'><circle class='solid' r='6'/></g><g text-anchor='end'>
<text class='name' font-weight='bold' x='-78' y='-2'>/p</text>
<text class='detail' x='-78' y='10'>302 · 2005-01-01 · <tspan class='gap'>5 years apart</tspan></text></g></g>
<g><title>http://a.org/q → http://a.org/p</title><path class='hop' stroke-width='1.4' d='M291 0H46'/><g transform='translate(68 0)'><path class='solid' d='M-5-5.5 6 0-5 5.5-3 0z' transform='rotate(180) scale(0.93)'/></g><g transform='translate(46 0)'><circle class='solid' r='6'/></g><g text-anchor='start'>
<text class='name' font-weight='bold' x='78' y='-7'>/q</text>
<text class='detail' x='78' y='15'>302 · 2010-01-01 · <tspan class='gap'>5 years apart</tspan></text></g></g>
</g></g></g><g transform='translate(0 890)'><g class='unknown'><text class='section'>Unknown<tspan class='note' dx='12'>7 addresses, ending where the captures run out, which doesn&#39;t mean that the page was gone</tspan></text></g>
</g><g transform='translate(0 906)'><g class='unknown'><rect class='card' width='228' height='118' rx='10'/>
<g><title>http://a.org/u/5</title><g transform='translate(29 29)'><circle class='hollow' r='12.5' stroke-dasharray='3.5 3'/><text class='query' y='5'>?</text></g>
<text class='title' x='52' y='26'>/u/5</text><text class='detail' x='52' y='42'>never captured</text></g>
<text class='count' x='212' y='35'>2</text>
<g transform='translate(194 80)'><g class='plain'><title>http://a.org/lost → http://a.org/u/5</title><path class='hop' stroke-width='1.4' d='M-173 0H-49C-24 0 -24 0 0 0'/><g transform='translate(-53 0)'><path class='solid' d='M-5-5.5 6 0-5 5.5-3 0z' transform='rotate(0) scale(0.93)'/></g><g transform='translate(-173 0)'><circle class='hollow' r='4.5'/></g><g text-anchor='start'>
<text class='name' font-weight='normal' x='-164' y='-7'>/lost</text>
<text class='detail' x='-164' y='15'>301 · 2010-01-01</text></g></g>
<g><title>http://a.org/u/5</title><circle class='hollow' r='12.5' stroke-dasharray='3.5 3'/><text class='query' y='5'>?</text></g></g></g></g><g transform='translate(242 906)'><g class='unknown'><rect class='card' width='307' height='58' rx='10'/>
<g><title>http://a.org/u/1</title><g transform='translate(29 29)'><circle class='hollow' r='12.5' stroke-dasharray='3.5 3'/><text class='query' y='5'>?</text></g>
<text class='title' x='52' y='26'>/u/1</text><text class='detail' x='52' y='42'>301 with no location · 2010-01-01</text></g>
<text class='count' x='291' y='35'>1</text>
</g></g><g transform='translate(242 978)'><g class='unknown'><rect class='card' width='343' height='58' rx='10'/>
<g><title>http://a.org/u/2</title><g transform='translate(29 29)'><circle class='hollow' r='12.5' stroke-dasharray='3.5 3'/><text class='query' y='5'>?</text></g>
<text class='title' x='52' y='26'>/u/2</text><text class='detail' x='52' y='42'>301 with a broken location · 2010-01-01</text></g>
<text class='count' x='327' y='35'>1</text>
</g></g><g transform='translate(599 906)'><g class='unknown'><rect class='card' width='386' height='58' rx='10'/>
<g><title>http://a.org/u/3</title><g transform='translate(29 29)'><circle class='hollow' r='12.5' stroke-dasharray='3.5 3'/><text class='query' y='5'>?</text></g>
<text class='title' x='52' y='26'>/u/3</text><text class='detail' x='52' y='42'>301 that only corrects a spelling · 2010-01-01</text></g>
<text class='count' x='370' y='35'>1</text>
</g></g><g transform='translate(599 978)'><g class='unknown'><rect class='card' width='252' height='58' rx='10'/>
<g><title>http://a.org/u/4</title><g transform='translate(29 29)'><circle class='hollow' r='12.5' stroke-dasharray='3.5 3'/><text class='query' y='5'>?</text></g>
<text class='title' x='52' y='26'>/u/4</text><text class='detail' x='52' y='42'>not captured until later</text></g>
<text class='count' x='236' y='35'>1</text>
</g></g><g transform='translate(0 1050)'><g class='unknown'><rect class='card' width='331' height='58' rx='10'/>
<g><title>http://a.org/u/6</title><g transform='translate(29 29)'><circle class='hollow' r='12.5' stroke-dasharray='3.5 3'/><text class='query' y='5'>?</text></g>
<text class='title' x='52' y='26'>/u/6</text><text class='detail' x='52' y='42'>revisit with no original · 2010-01-01</text></g>
<text class='count' x='315' y='35'>1</text>
</g></g></g></svg>
