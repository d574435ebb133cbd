# Archived Redirect Basins

A preserved web site can have thousands of old addresses that only forward to other addresses. `basins` shows a web archivist where they all ended up on a chosen day.

You give it *captures*, each of which records what one address answered at one time. For each address, it takes the latest capture on or before the day, and follows the redirects from there. Each redirect that it follows is a *hop*. Where the hops lead is the address's *fate*, which is a page, a dead end, a loop or an unknown.

It draws the result as an SVG picture, or lists it as CSV.

## Running it

Build the program, and draw the sample site as it was on June 30, 2012:

    $ stet build
    $ tmp/main examples/harbor-museum.csv --on 2012-06-30 -o basins.svg

Open basins.svg in a browser. Its headline is "Where 138 addresses ended up on 2012-06-30", and a bar below that gives each fate's share: "Pages 70%", "Dead ends 10%", "Loops 10%" and "Unknown 10%".

The addresses that end in one place are drawn as a tree that points inward, and a loop is drawn as a ring. Similar addresses are folded into one branch with a count. That's a *fan* if they lie side by side, and a *chain* if they forward to each other in single file. A hop that joins captures made years apart is dashed in amber, since the two may never have been true at the same time. Point at a branch to see its addresses.

With `--list`, it prints a row for each address in place of the picture. These are four of them:

    $ tmp/main examples/harbor-museum.csv --on 2012-06-30 --list | grep -E '^url|^[^,]*/(donate|giftshop.htm|hours.htm|print),'
    url,fate,ends_at,captured,status,location,years_apart
    http://harbor-museum.example/donate,unknown,https://giving.example/harbor,2010-12-24,302,https://giving.example/harbor,
    http://harbor-museum.example/giftshop.htm,dead end,http://harbor-museum.example/shop/,2006-11-20,301,http://harbor-museum.example/shop/,4
    http://harbor-museum.example/hours.htm,page,http://harbor-museum.example/visit/,2005-03-03,301,http://harbor-museum.example/visit/,6
    http://harbor-museum.example/print,loop,http://harbor-museum.example/print,2009-02-02,302,http://harbor-museum.example/print,0

A row gives the address, its fate and where it ends. Then come the date, the status and the location of the capture that it uses, and the whole years between that capture and its target's.

| Option | Meaning |
|-|-|
| `--on DAY` | The day to examine, as YYYY-MM-DD. Days are in UTC. |
| `-o FILE` | Save to this file, and don't print. An existing file is only replaced if it's empty, begins with `<svg`, or has exactly the list's header as its first line. |
| `--gap-years N` | Mark hops whose captures are at least N years apart (2 by default). |
| `--fan-size N` | Fold similar addresses when there are at least N (5 by default). |
| `--error-page URL` | Count this page, and every address that ends there, as a dead end. It may be given several times. |
| `--list` | List every address and its fate as CSV, in place of the picture. |

It exits with 1 for a mistake in the captures. It exits with 2 for a wrong argument, a file that can't be read or one that `-o` won't overwrite, and with 3 if the output can't be written.

## The captures

Give one or more UTF-8 files, each of which is CSV or CDX. They're told apart by their content, and one may be `-`, for standard input. Their rows count as one file's, in the order given. With several, a message about a line names its file, as in `basins: b.cdx: line 3: ...`.

A redirect with a *broken* location, which is one that isn't an address, such as `http:/b`, isn't a mistake. It gets a warning on standard error, and the run goes on.

### CSV
A CSV file needs these four columns. Its rows and columns may be in any order, and other columns are ignored.

    url,timestamp,status,location
    http://example.org/old.htm,2004-02-09,301,/new/
    http://example.org/new/,20110902142500,200,
    http://example.org/new/,2016-05-20T08:00:00Z,404,

### CDX
CDX is the index that a web crawler writes. Its header has a letter for each field. It needs `a` (url), `b` (timestamp), `s` (status) and `r` (location), and may have `m` (media type) and `k` (digest). Other letters are ignored, and a later header sets the fields for the rows below it. Spaces separate the fields, nothing is quoted, and `-` is empty. This is examples/harbor-museum.cdx:

     CDX N b a m s k r M S V g
    dns:harbor-museum.example 20090301115900 dns:harbor-museum.example text/dns 1 QJ5T - - 60 0 2009.warc.gz
    example,harbor-museum)/start 20090301120000 http://harbor-museum.example/start text/html 301 3I42 / - 310 60 2009.warc.gz
    example,harbor-museum)/start 20120301120000 http://harbor-museum.example/start warc/revisit - 3I42 - - 280 0 2012.warc.gz
    example,harbor-museum)/tides 20120301120100 http://harbor-museum.example/tides warc/revisit - X7KD - - 280 280 2012.warc.gz

A CDX row is *set aside* as crawler bookkeeping if its url begins with `dns:`, `filedesc:`, `metadata:`, `urn:`, `warcinfo:` or `whois:`, or if it has no status and isn't a `warc/revisit`. A CSV row never is.

A *revisit* is a `warc/revisit` row, which says that the crawler got the same body as before. One with a status is an ordinary capture. One with no status is a capture at its own time, and takes its status and location from its *original*. That's the latest capture in any of the files, made at or before it, with a status of its own and the same address and digest. So `/start` above still redirects in 2012, while `/tides` has no original.

Standard error gets a count of the rows set aside and of the revisits with no original, unless it's zero, and the run goes on:

    $ tmp/main examples/harbor-museum.csv examples/harbor-museum.cdx --on 2012-06-30 -o basins.svg
    basins: rows set aside: 1
    basins: revisits with no original: 1

## Fates
This table gives each address its fate. An error page is one that you name as such, as described below.

| An address ends at | When |
|-|-|
| a page | the last capture on its way has a 2xx status, or 304, and isn't of an error page |
| a dead end | that capture has a 4xx or 5xx status, or is of an error page and has a 2xx status, or 304 |
| a loop | its redirects never stop |
| an unknown | it reaches an address with no capture by that day, a redirect whose location is missing or broken, a correction, or a revisit with no original |

A *correction* is a redirect to its own address under another spelling, as from `http://a.org:80/y` to `http://a.org/y`. It doesn't show what was there, so it's never taken for a loop.

### Ties
If an address has several captures at one instant, it uses the first of these kinds that it has. Of several of that kind, it uses the last row.
1. A page, an error, or any redirect but the next two.
2. A redirect to itself. A site that sets a cookie may answer with one, and then with the page, in the same second.
3. A correction.
4. A revisit with no original.

### Error pages
Many sites forward retired addresses to a "Sorry, not found" page that answers with 200. Name each such *error page*, and all that end there count as dead ends, in the list and the picture. In this sample, `/prices.htm` forwards to `/sorry`:

    $ tmp/main examples/retired-pages.csv --on 2012-06-30 --list --error-page http://example.org/sorry --error-page http://example.org/oops
    basins: error page not in the files: http://example.org/oops
    url,fate,ends_at,captured,status,location,years_apart
    http://example.org/prices.htm,dead end,http://example.org/sorry,2010-01-12,302,http://example.org/sorry,0
    http://example.org/sorry,dead end,http://example.org/sorry,2010-02-01,200,,

In the list, only `fate` changes. The picture says "200 error page", and folds such a page only with others that say so. One with a 4xx or 5xx status is drawn as usual.

A named address that forwards on the chosen day is still followed. One that's unknown stays unknown, since it takes a capture of the page to show an error.

The URL has to be a whole address, and its spellings are merged as usual. It's no pattern, so `http://example.org/sorry` doesn't name `http://example.org/sorry?from=1`. Each one that isn't among the files' addresses, like `/oops` above, is reported on standard error after the two counts, and the run goes on.

## Limits
- **A digest covers only the body, so a revisit can hide a changed status or location.** If a redirect changed its target and kept its body, a revisit with no status shows the old target.
- **A cookie set by way of a second address can still look like a loop,** as when `/x` forwards to `/cookie`, which forwards back, and `/x` then answers with 200 in the same second. So can a redirect to itself that's stamped a second later than its page.
- **A revisit with no status has its own location ignored,** even if that differs from its original's.
- **Digests are compared as written.** `sha1:3I42` isn't `3I42`, and a missing one matches nothing. A CSV row has none, so it's never an original.
- **Only some spellings are merged.** The case of a scheme, a host's ASCII letters or an escape's digits makes no difference, nor does a default port, a fragment or a `.` or `..` segment. The default ports are 80 for `http`, 443 for `https` and 21 for `ftp`, and there are no others. `/café` is `/caf%c3%a9`. But `%7E` isn't `~`, `\` isn't `/`, and `münchen.de`, `MÜNCHEN.de` and `xn--mnchen-3ya.de` are three hosts. So a redirect can end at "never captured" when its page was captured under one of those other spellings.
- **A named error page can stay unknown with no message,** as when it's only a redirect's target, or uses a revisit with no original. Those that end there then stay unknown too.
- **A file that's cut short may be accepted.** Its missing rows aren't noticed, and a location that's cut from `/gone` to `/` is followed as it stands.
- **A captured file with no status is set aside,** as an FTP download may be. A redirect to it then ends at "never captured", and the only hint is the count of rows set aside.
- **A 429 counts as a dead end,** like any status from 400 up, though it only says that the crawler asked too fast.
- **Stray quotes are found by a guess.** Two of them make one cell of all the rows between them, which looks like a note of several lines. Such a cell is refused if its pieces, between commas or line breaks, include two of these: a whole address, a timestamp and a status. That refuses a real note with an address and a date on lines of their own. It misses a row hidden in an ignored column if two of its url, timestamp and status are bad.

## What's proved, and what's only tested

A proof covers every input, while a test covers just those that it tries. `stet prove` checks the proofs, and `stet test --scripts` runs the tests.

These are proved, for any run that finishes:
- **No row is lost.** In a file that's accepted, the captures and any CDX rows set aside add up to the number of rows, leaving out headers and blank lines. A row that's found to be bad is never skipped.
- **A revisit borrows just its original's status and location,** so never from a later capture, another address or another digest. Borrowing changes no other capture.
- **Each address uses its latest capture on or before the day.** Of several at one instant, it uses the one that "Ties" above gives. A revisit's original is chosen in the same way.
- **Each address ends where its redirects really lead,** however long the chain is.
- **Each address has the fate that the table above gives it.** One with no capture by that day is unknown, even if it's named as an error page. So is one that uses a correction, or a revisit with no original.
- **Naming an error page only changes the fates of addresses that end there.** It never changes where any address ends, or which capture it uses.
- **Every address is in the trees exactly once,** in a tree of its own fate, even if it's only a redirect's target. So the trees' counts add up to the number of distinct addresses.
- **Every branch, chain and ring follows its addresses' redirects,** and each branch is attached in just one place.
- **A hop is marked just when it joins two captures at least `--gap-years` apart,** even in a fan, a chain or a ring. Those are whole years between their dates, as in a person's age.

Apart from the first, these start from the captures once they've been read, and stop at the trees before they're drawn. It isn't proved that every run finishes, or that none crashes.

These are only tested:
- **Reading is tested on examples, and on a file of each kind that's damaged at every position.** That covers which files are CDX, which of their lines are headers, which rows are set aside, that good rows are accepted and bad ones refused, what their fields mean, which spellings are one address, which redirects are corrections, and which locations are broken.
- **Every column of the list is compared with a model,** on generated files with times of day, offsets, several spellings and error pages.
- **Which addresses are folded is tested on examples and generated sites.** That covers that anything is folded at all, which addresses and loops count as similar, whichever member of a loop sorts first, and which keep their names. It also covers that those in a fan share their status and their reason for being unknown, and that all say "error page" or none does.
- **The picture's layout, labels and SVG are tested by reading generated pictures back.** Each address, count, line, arrow and mark is compared with the captures. One whole picture is also compared with a saved copy, byte for byte.
- **The command is run on a simulated machine.** That tests its options, exit codes and saving, which files `-o` may replace, that all the files are used in the order given, that each broken location gets a warning with the right file and line, the two counts on standard error, which address an `--error-page` names, and the report of those that aren't in the files. Generated captures give the same list and picture as CSV or CDX, in one file or many.
- **The built program is run on large files,** of up to 200,000 addresses, and on a million CDX rows of one address.

## Finding your way in the code

The code is in src/, and main.stet is the only module that may touch a file. A run goes through these steps:
1. input/ reads the files into captures, and revisits.stet finds each revisit's original.
2. survey.stet chooses each address's capture, and findings.stet says what that shows.
3. drainage.stet follows the hops, and fates.stet gives each address its fate. listing.stet prints those for `--list`.
4. forest.stet groups the addresses by where they end, and fans.stet folds them into the trees that trees.stet defines.
5. picture.stet draws the sheet, with a card from card.stet for each tree.

A module's tests are beside it, in a .tests file. The tests of the whole command are in src/command/, by subject, and the scripts in test/ run the built program. NOTES.md has the rules that must always hold, and the finer points that this page leaves out.
