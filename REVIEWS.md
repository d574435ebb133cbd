# Reviews

## 2027-01-08, at c11b493

Three bugs, all in corners, and none in `--error-page`. The examples use `--on 2012-06-30`, and CSV rows go under the header `url,timestamp,status,location`.

### What was tried
- 5,000 random sites against a model written for this review, with up to three CSV and CDX files, ties, spellings, corrections, revisits and error pages. The lists, the messages and the pictures' counts and labels agreed. In a browser, no text overlapped or ran off the sheet in 150 of the pictures.
- About 110 odd timestamps, locations, statuses and file layouts. None caused a panic.
- Pipes, links, 5,000 files, a file given twice, one cut short, one replaced during runs, the list piped back in, a full disk, and six runs saving to one file.
- A million addresses as a chain, as loops, as broken locations and as random redirects. Each took 3 to 10 s, and at most 1.6 GB. The slowest run was contrived: 20 s for `--fan-size 10000` on a chain of 50,000 whose status changes every 9,999.

### Bugs, worst first

**1. `-o` destroys a file of captures that's compressed, in UTF-16 or has CR line ends.**

    gzip -c examples/harbor-museum.cdx > site.cdx.gz
    zcat site.cdx.gz | tmp/main - --on 2012-06-30 -o site.cdx.gz

- Right: exit with 2 and leave the file, as for a plain `site.cdx`. README.md says "A CSV or CDX file of captures is never overwritten", and NOTES.md adds "any file whose first row names the four columns" and "a file that it can't read to find out". CDX indexes are often kept gzipped.
- Seen: it exits with 0, and the SVG has replaced the captures.
- The same happens when `-o` names a CSV file of captures in UTF-16, one whose lines end in CR alone, or one with the header `url,timestamp,status,location,5" disk`. Each takes a slip in `-o`, with the file not also named as an input.

**2. FTP's default port isn't merged, so a captured file is shown as never captured.**

    ftp://a.org/f.zip,2010-01-01,226,
    http://a.org/get,2010-01-01,302,ftp://a.org:21/f.zip

- Right: two addresses, which both end at a page. README.md and NOTES.md say that a default port makes no difference, and don't limit that to `http` and `https`.
- Seen: three addresses. `/get` is unknown, and ends at `ftp://a.org:21/f.zip`, "never captured".

**3. Different folders with non-ASCII names are folded as one folder.** Give `http://a.org/б/index.html,2010-01-01,200,` and the same row for `в`, `г`, `д` and `е`.

- Right: five cards, as there are for `b`, `v`, `g`, `d` and `e`. By NOTES.md, similar addresses have the same folder "whatever their numbers", and these folders differ by a letter. Five are too few for the looser folding.
- Seen: one fan, `5 × /*/index.html`. Its count and fate are right, so only the names are lost.

### For the owner to decide
These break no rule in README.md or NOTES.md, but each was seen, and could hurt a user.

1. **Should a named error page that stays unknown get a message, or count as dead?** If `/old` forwards to `/sorry`, which was never captured or uses a revisit with no original, then `--error-page http://a.org/sorry` changes nothing and says nothing.
2. **Should a revisit's own location count?** `/old` is a 301 to `/one` in 2010. Its revisit in 2011 has no status, the same digest and the location `/two`. The list says that it forwarded to `/one` in 2011, with no warning, and `/two` isn't counted.
3. **Should a revisit with a status borrow a missing location?** If that revisit has the status 301 and the location `-`, then `/old` is unknown. Without the status, it's followed.
4. **Should one odd status stop the run?** A CDX row with 999, which some sites really send, exits with 1, even on another site and after the chosen day.
5. **Should a CSV file with no final line break get a warning?** One cut short inside its last location, from `/gone` (404) to `/` (200), silently turns a dead end into a page.
6. **Are these settled limits still wanted?**
   - Two stray quotes in an ignored column silently hide the row `a.org/2,2010-01-01 10:00,404,`, and a real note with an address and a date on lines of their own is refused.
   - A redirect to `münchen.de` is unknown, though `xn--mnchen-3ya.de` was captured.
   - A correction made one second after a 200 leaves that page unknown.

## 2027-01-08, second review, at 71f1118

One new bug, in the folding, and one more input for the first review's bug 1. No wrong count or fate was found. The code hasn't changed since the first review, so its bugs and questions are still open. The examples use the same day and CSV header.

### What was tried
- 380,000 generated redirects against a model of RFC 3986 and NOTES.md, with dot segments, escapes, ports, queries and fragments. Every target, correction and one-hop loop agreed, and each listed address read back as itself.
- 4,000 random sites with odd names and schemes. Each label fitted its addresses, and no fan was too small, mixed its statuses or hid an address that 10 others drain through. About 20 more were made by hand for the folding rules, and rings, marks and chains were looked at in a browser.
- `-o` to a named pipe, a dangling link, a link to itself, a folder and a name of 255 bytes, closed standard streams, and runs stopped by a signal. The output was always the old file or the whole new one, though SIGTERM or SIGKILL can leave a hidden `.saving~` file beside it.
- Ten million CDX rows, in 1.9 GB, took 14 s and 5.8 GB. A file of 4.6 GB was read correctly. Crawler traps, addresses of 3 MB, 5,000 columns, 500,000 headers and a ring of 200,000 each took under 2 s.

### Bugs, worst first

**1. `-o` also destroys a CDX file that has no header line.** This is another input for the first review's bug 1. Such a file can only be used by piping it in after a header, so it's never named as an input.

    tail -n +2 examples/harbor-museum.cdx > site.cdx
    (echo ' CDX N b a m s k r M S V g'; cat site.cdx) | tmp/main - --on 2012-06-30 -o site.cdx

- Right: exit with 2 and leave the file. README.md says "A CSV or CDX file of captures is never overwritten". NOTES.md only counts a file with a header as CDX, but these are the very captures that the run read.
- Seen: it exits with 0, and the SVG has replaced the captures.

**2. Whether similar loops are folded depends on how their names sort.** Give these two rows, and the same two for `board`, `events`, `faq` and `news`.

    http://a.org/about,2010-01-01,302,/login?next=about
    http://a.org/login?next=about,2010-01-01,302,/about

- Right: one card, "5 loops of 2 hops", as there is with `help` in place of `news`. NOTES.md says that similar loops are folded into one tree. The five pages share a folder and a file type, and the other five addresses share a path and have a query.
- Seen: five cards, each "a loop of 2 hops". With `help`, `press`, `shop`, `staff` and `visit` as well, there are two cards of five loops, split at the name `login`, and not one of ten. The counts and fates are right.

### For the owner to decide
These follow README.md and NOTES.md, but each was seen, and could hurt a user.

1. **Should a page win a tie with a redirect to itself?** A site that sets a cookie can answer `/x` with a 302 to `/x`, and with a 200 in the same second. In that order, `/x` is a page. But CDX files are usually sorted, which puts 200 before 302, and then the same two rows make it a loop, with no warning.
2. **Should a CDX row with no status still count as a sign of a capture?** If `ftp://a.org/f.zip` has the media type `application/zip` and the status `-`, it's set aside. A redirect to it then ends at "never captured", and the only hint is the count of rows set aside.
3. **Should redirects to many different sites be folded?** 1,000 addresses like `/out?id=7`, each forwarding to a site of its own, make 1,000 cards on a sheet of 5,550 by 6,888 pixels. With 20,000, it's 25,192 by 30,120. No option folds them.
4. **Are these settled limits still wanted?**
   - A redirect to `/~ann/` is unknown, though `/%7Eann/` was captured.
   - The location `http://a.org\x` becomes the host `a.org%5cx`, with no warning. A browser would go to `http://a.org/x`.
   - A page with a 200 in 2010 and a 429 in 2011 is a dead end, though that only says that the crawler asked too fast.
