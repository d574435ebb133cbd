# Reviews

## 2027-01-08, at c11b493

Three bugs, all in corners, and none in `--error-page`. The examples use `--on 2012-06-30`, and CSV rows go under the header `url,timestamp,status,location`.

### What was tried
- 5,000 random sites against a model written for this review, with up to three CSV and CDX files, ties, spellings, corrections, revisits and error pages. The lists, the messages and the pictures' counts and labels agreed. In a browser, no text overlapped or ran off the sheet in 150 of the pictures.
- About 110 odd timestamps, locations, statuses and file layouts. None caused a panic.
- Pipes, links, 5,000 files, a file given twice, one cut short, one replaced during runs, the list piped back in, a full disk, and six runs saving to one file.
- A million addresses as a chain, as loops, as broken locations and as random redirects. Each took 3 to 10 s, and at most 1.6 GB. The slowest run was contrived: 20 s for `--fan-size 10000` on a chain of 50,000 whose status changes every 9,999.

### Bugs, worst first

**1. `-o` destroys a file of captures that's compressed, in UTF-16 or has CR line ends.**

    gzip -c examples/harbor-museum.cdx > site.cdx.gz
    zcat site.cdx.gz | tmp/main - --on 2012-06-30 -o site.cdx.gz

- Right: exit with 2 and leave the file, as for a plain `site.cdx`. README.md says "A CSV or CDX file of captures is never overwritten", and NOTES.md adds "any file whose first row names the four columns" and "a file that it can't read to find out". CDX indexes are often kept gzipped.
- Seen: it exits with 0, and the SVG has replaced the captures.
- The same happens when `-o` names a CSV file of captures in UTF-16, one whose lines end in CR alone, or one with the header `url,timestamp,status,location,5" disk`. Each takes a slip in `-o`, with the file not also named as an input.

**2. FTP's default port isn't merged, so a captured file is shown as never captured.**

    ftp://a.org/f.zip,2010-01-01,226,
    http://a.org/get,2010-01-01,302,ftp://a.org:21/f.zip

- Right: two addresses, which both end at a page. README.md and NOTES.md say that a default port makes no difference, and don't limit that to `http` and `https`.
- Seen: three addresses. `/get` is unknown, and ends at `ftp://a.org:21/f.zip`, "never captured".

**3. Different folders with non-ASCII names are folded as one folder.** Give `http://a.org/б/index.html,2010-01-01,200,` and the same row for `в`, `г`, `д` and `е`.

- Right: five cards, as there are for `b`, `v`, `g`, `d` and `e`. By NOTES.md, similar addresses have the same folder "whatever their numbers", and these folders differ by a letter. Five are too few for the looser folding.
- Seen: one fan, `5 × /*/index.html`. Its count and fate are right, so only the names are lost.

### For the owner to decide
These break no rule in README.md or NOTES.md, but each was seen, and could hurt a user.

1. **Should a named error page that stays unknown get a message, or count as dead?** If `/old` forwards to `/sorry`, which was never captured or uses a revisit with no original, then `--error-page http://a.org/sorry` changes nothing and says nothing.
2. **Should a revisit's own location count?** `/old` is a 301 to `/one` in 2010. Its revisit in 2011 has no status, the same digest and the location `/two`. The list says that it forwarded to `/one` in 2011, with no warning, and `/two` isn't counted.
3. **Should a revisit with a status borrow a missing location?** If that revisit has the status 301 and the location `-`, then `/old` is unknown. Without the status, it's followed.
4. **Should one odd status stop the run?** A CDX row with 999, which some sites really send, exits with 1, even on another site and after the chosen day.
5. **Should a CSV file with no final line break get a warning?** One cut short inside its last location, from `/gone` (404) to `/` (200), silently turns a dead end into a page.
6. **Are these settled limits still wanted?**
   - Two stray quotes in an ignored column silently hide the row `a.org/2,2010-01-01 10:00,404,`, and a real note with an address and a date on lines of their own is refused.
   - A redirect to `münchen.de` is unknown, though `xn--mnchen-3ya.de` was captured.
   - A correction made one second after a 200 leaves that page unknown.
