# Archived Redirect Basins

`basins` draws where a preserved site's old addresses end up on a chosen day. Each address uses its latest capture on or before that day. The SVG has a tree for each page, dead end, loop and unknown, with loops as rings and similar addresses folded into counted fans. A hop that joins captures made years apart is dashed in amber. A bar at the top gives each fate's percentage. Point at a branch in a browser to see its addresses.

## Running it

    stet build
    tmp/main examples/harbor-museum.csv --on 2012-06-30 -o basins.svg
    tmp/main examples/harbor-museum.csv examples/harbor-museum.cdx --on 2012-06-30 --list

| Option | Meaning |
|-|-|
| `--on DAY` | The day to examine, as YYYY-MM-DD. Days are in UTC. |
| `-o FILE` | Save to this file, and don't print. An existing file is only replaced if it's empty, begins with `<svg`, or has exactly the list's header as its first line. |
| `--gap-years N` | Mark hops whose captures are at least N years apart (2 by default). |
| `--fan-size N` | Fold similar addresses when there are at least N (5 by default). |
| `--error-page URL` | Count this page, and every address that ends there, as a dead end. It may be given several times. |
| `--list` | List every address and its fate as CSV, in place of the picture. |

It exits with 1 for a mistake in the captures, 2 for a wrong argument, a file that can't be read or one that `-o` won't overwrite, and 3 if the output can't be written. A redirect with a broken location, such as `http:/b`, isn't a mistake: it gets a warning on standard error, and the run goes on.

## The captures

Give one or more UTF-8 files, each CSV or CDX. They're told apart by their content, and one may be `-`, for standard input. Their rows count as one file's, in the order given. With several, a message about a line names its file, as in `basins: b.cdx: line 3: ...`.

### CSV
Rows and columns may be in any order, and other columns are ignored.

    url,timestamp,status,location
    http://example.org/old.htm,2004-02-09,301,/new/
    http://example.org/new/,20110902142500,200,
    http://example.org/new/,2016-05-20T08:00:00Z,404,

### CDX
The header has a letter for each field. It needs `a` (url), `b` (timestamp), `s` (status) and `r` (location), and may have `m` (media type) and `k` (digest). Other letters are ignored, and a later header sets the fields for the rows below it. Spaces separate the fields, nothing is quoted, and `-` is empty.

     CDX N b a m s k r M S V g
    dns:harbor-museum.example 20090301115900 dns:harbor-museum.example text/dns 1 QJ5T - - 60 0 2009.warc.gz
    example,harbor-museum)/start 20090301120000 http://harbor-museum.example/start text/html 301 3I42 / - 310 60 2009.warc.gz
    example,harbor-museum)/start 20120301120000 http://harbor-museum.example/start warc/revisit - 3I42 - - 280 0 2012.warc.gz
    example,harbor-museum)/tides 20120301120100 http://harbor-museum.example/tides warc/revisit - X7KD - - 280 280 2012.warc.gz

A row is *set aside* as crawler bookkeeping if its url begins with `dns:`, `filedesc:`, `metadata:`, `urn:`, `warcinfo:` or `whois:`, or if it has no status and isn't a `warc/revisit`.

A *revisit* with no status is a capture at its own time. It takes its status and location from its *original*: the latest capture in any of the files, made at or before it, with a status of its own and the same address and digest. So `/start` above still redirects in 2012, while `/tides` has no original. Standard error gets a count of each kind, unless it's zero, and the run goes on:

    basins: rows set aside: 1
    basins: revisits with no original: 1

### Fates
| An address ends at | When |
|-|-|
| a page | the last capture on its way has a 2xx status, or 304, and isn't of an error page |
| a dead end | that capture has a 4xx or 5xx status, or is of an error page and has a 2xx status, or 304 |
| a loop | its redirects never stop |
| an unknown | it reaches an address with no capture by that day, a redirect whose location is missing or broken, a correction, or a revisit with no original |

A *correction* is a redirect to its own address under another spelling, as from `http://a.org:80/y` to `http://a.org/y`. It doesn't show what was there, so it's never taken for a loop.

A site that sets a cookie may answer with a redirect to the same address, and then with the page, in one second. So of one address's captures at one instant, a redirect to itself gives way to every other kind, except a correction and a revisit with no original. Other ties go to the later row.

### Error pages
Many sites forward retired addresses to a "Sorry, not found" page that answers with 200. Name each such *error page*, and all that end there count as dead ends, in the list and the picture:

    tmp/main site.csv --on 2012-06-30 --error-page http://example.org/sorry --error-page http://example.org/oops

In the list, only `fate` changes. The picture says "200 error page", and folds such a page only with others that say so. One with a 4xx or 5xx status is drawn as usual.

A named address that forwards on the chosen day is still followed. One that's unknown stays unknown, since it takes a capture of the page to show an error.

The URL has to be a whole address, and its spellings are merged as usual. It's no pattern, so `http://example.org/sorry` doesn't name `http://example.org/sorry?from=1`. Each one that isn't among the files' addresses is reported after the two counts, and the run goes on:

    basins: error page not in the files: http://example.org/oops

### Limits
- **A digest covers only the body, so a revisit can hide a changed status or location.** If a redirect changed its target and kept its body, a revisit with no status shows the old target.
- **A cookie set by way of a second address can still look like a loop,** as when `/x` forwards to `/cookie`, which forwards back, and `/x` then answers with 200 in the same second. So can a redirect to itself that's stamped a second later than its page.
- **A revisit with no status has its own location ignored,** even if that differs from its original's.
- **Digests are compared as written.** `sha1:3I42` isn't `3I42`, and a missing one matches nothing. A CSV row has none, so it's never an original.
- **Only some spellings are merged.** The case of a scheme, a host's ASCII letters or an escape's digits makes no difference, nor does a default port, a fragment or a `.` or `..` segment. The default ports are 80 for `http`, 443 for `https` and 21 for `ftp`, and there are no others. `/café` is `/caf%c3%a9`. But `%7E` isn't `~`, `\` isn't `/`, and `münchen.de`, `MÜNCHEN.de` and `xn--mnchen-3ya.de` are three hosts. So a redirect can end at "never captured" when its page was captured under one of those other spellings.
- **A named error page can stay unknown with no message,** as when it's only a redirect's target, or uses a revisit with no original. Those that end there then stay unknown too.
- **A file that's cut short may be accepted.** Its missing rows aren't noticed, and a location that's cut from `/gone` to `/` is followed as it stands.
- **A captured file with no status is set aside,** as an FTP download may be. A redirect to it then ends at "never captured", and the only hint is the count of rows set aside.
- **A 429 counts as a dead end,** like any status from 400 up, though it only says that the crawler asked too fast.
- **Stray quotes are found by a guess.** Two of them make one cell of all the rows between them, which looks like a note of several lines. Such a cell is refused if its pieces, between commas or line breaks, include two of these: a whole address, a timestamp and a status. That refuses a real note with an address and a date on lines of their own. It misses a row hidden in an ignored column if two of its url, timestamp and status are bad.

## What's proved, and what isn't

Proved, for any run that finishes:
- **No row is lost.** In a file that's accepted, the captures and any CDX rows set aside add up to the number of rows, leaving out headers and blank lines. A row that's found to be bad is never skipped.
- **A revisit borrows just its original's status and location,** so never from a later capture, another address or another digest. Borrowing changes no other capture.
- **Each address uses its latest capture on or before the day.** Of several at one instant, it uses the last row. But it uses a redirect to itself only if that instant has no page, no error and no other kind of redirect but a correction. It uses a correction only if that instant has nothing better, and a revisit with no original only if it has nothing else. A revisit's original is chosen in the same way.
- **Each address ends where its redirects really lead,** however long the chain is.
- **Each address has the fate that the table above gives it.** One with no capture by that day is unknown, even if it's named as an error page. So is one that uses a correction, or a revisit with no original.
- **Naming an error page only changes the fates of addresses that end there.** It never changes where any address ends, or which capture it uses.
- **Every address is in the trees exactly once,** in a tree of its own fate, even if it's only a redirect's target. So the trees' counts add up to the number of distinct addresses.
- **Every branch, chain and ring follows its addresses' redirects,** and each branch is attached in just one place.
- **A hop is marked just when it joins two captures at least `--gap-years` apart,** even in a fan, a chain or a ring. Those are whole years between their dates, as in a person's age.

Apart from the first, these start from the captures once they've been read, and stop at the trees before they're drawn. It isn't proved that every run finishes, or that none crashes.

Only tested:
- **Reading:** which files are CDX, which of their lines are headers, which rows are set aside, that good rows are accepted and bad ones refused, what their fields mean, which spellings are one address, which redirects are corrections, and which locations are broken. A sample file of each kind is damaged at every position.
- **The list:** every column is compared with a model, on generated files with times of day, offsets, several spellings and error pages.
- **Folding:** that anything is folded at all, which addresses and loops count as similar, whichever member of a loop sorts first, which keep their names, and that those in a fan share their status and their reason for being unknown, and all say "error page" or none does.
- **The picture:** its layout, labels and SVG. Generated pictures are read back, and each address, count, line, arrow and mark is compared with the captures.
- **The command:** its options, exit codes and saving, which files `-o` may replace, that all the files are used in the order given, that each broken location gets a warning with the right file and line, the two counts on standard error, which address an `--error-page` names, and the report of those that aren't in the files. Generated captures give the same list and picture as CSV or CDX, in one file or many. The built program is run on up to 200,000 addresses, and on a million CDX rows of one address.
