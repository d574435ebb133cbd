# Archived Redirect Basins

`basins` draws where a preserved site's old addresses end up on a chosen day. Each address uses its latest capture on or before that day. The SVG has a tree for each page, dead end, loop and unknown, with loops as rings and similar addresses folded into counted fans. A hop that joins captures made years apart is dashed in amber. Point at a branch in a browser to see its addresses.

## Running it

    stet build
    tmp/main examples/harbor-museum.csv --on 2012-06-30 -o basins.svg
    tmp/main examples/harbor-museum.csv --on 2012-06-30 --list

| Option | Meaning |
|-|-|
| `--on DAY` | The day to examine, as YYYY-MM-DD. Days are in UTC. |
| `-o FILE` | Save to this file, and don't print. A file of captures is never overwritten. |
| `--gap-years N` | Mark hops whose captures are at least N years apart (2 by default). |
| `--fan-size N` | Fold similar addresses when there are at least N (5 by default). |
| `--list` | List every address and its fate as CSV, in place of the picture. |

It exits with 1 for a mistake in the captures, 2 for a wrong argument or a file that can't be read, and 3 if the output can't be written. A redirect with a broken location, such as `http:/b`, isn't a mistake: it gets a warning on standard error, and the run goes on.

## The captures

A UTF-8 CSV file, or `-` for standard input. Rows and columns may be in any order, and other columns are ignored.

    url,timestamp,status,location
    http://example.org/old.htm,2004-02-09,301,/new/
    http://example.org/new/,20110902142500,200,
    http://example.org/new/,2016-05-20T08:00:00Z,404,

| An address ends at | When |
|-|-|
| a page | the last capture on its way has a 2xx status, or 304 |
| a dead end | that capture has a 4xx or 5xx status |
| a loop | its redirects never stop |
| an unknown | it reaches an address with no capture by that day, a redirect whose location is missing or broken, or a correction |

A *correction* is a redirect to its own address under another spelling, as from `http://a.org:80/y` to `http://a.org/y`. It doesn't show what was there, so it's never taken for a loop.

### Limits
- **Only some spellings are merged.** The case of a scheme, a host's ASCII letters or an escape's digits makes no difference, nor does a default port, a fragment or a `.` or `..` segment. `/café` is `/caf%c3%a9`. But `%7E` isn't `~`, `\` isn't `/`, and `münchen.de`, `MÜNCHEN.de` and `xn--mnchen-3ya.de` are three hosts. So a redirect can end at "never captured" when its page was captured under one of those other spellings.
- **Stray quotes are found by a guess.** Two of them make one cell of all the rows between them, which looks like a note of several lines. Such a cell is refused if its pieces, between commas or line breaks, include two of these: a whole address, a timestamp and a status. That refuses a real note with an address and a date on lines of their own. It misses a row hidden in an ignored column if two of its url, timestamp and status are bad.

## What's proved, and what isn't

Proved, for any run that finishes:
- If a file is accepted, it gives as many captures as it has CSV rows after its header, and none of them failed to be read. As many lines are noted for a warning as there are captures with a broken location.
- Every address that the captures name is considered exactly once, and uses its latest capture on or before the day. Of two at the same instant, a correction gives way to one that isn't, and otherwise it uses the later row.
- Following the redirects always finishes. It gives each address an end that they really lead to, and never stops short.
- Each address has just the fate that the table above gives it. So one with no capture by that day is unknown, and never dead, and one that uses a correction is unknown, and never a loop.
- Every address is in the trees exactly once, in a tree of its own fate. So their counts add up to the number of distinct addresses.
- Every branch of a tree is attached once, and every branch, chain and ring follows its addresses' redirects.
- In the trees, a hop is marked just when both of its ends have a capture and those are at least `--gap-years` apart, even in a fan, a chain or a ring. Years are counted as an age is.

Apart from the first, the proofs start from the captures once they've been read, and stop at the trees before they're drawn. They don't show that building the trees finishes, or that nothing panics.

Only tested:
- **Reading:** that good rows are accepted and bad ones refused, what their cells mean, which spellings are one address, which redirects are corrections, and which locations are broken. A sample file is damaged at every position.
- **The list:** every column is compared with a model, on generated files with times of day, offsets and several spellings.
- **Folding:** that anything is folded at all, which addresses count as similar, which keep their names, and that those in a fan share their status and their reason for being unknown.
- **The picture:** its layout, labels and SVG. Generated pictures are read back, and each address, count, line, arrow and mark is compared with the captures.
- **The command:** its options, exit codes and saving, and that each warning is printed with the right line. The built program is run on up to 200,000 addresses.
