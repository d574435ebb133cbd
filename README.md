# Archived Redirect Basins

`basins` draws where a preserved site's old addresses end up on a chosen day. Each address uses its latest capture on or before that day. The SVG has a tree for each page, dead end, loop and unknown, with loops as rings and similar addresses folded into counted fans. A hop that joins captures made years apart is dashed in amber. Point at a branch in a browser to see its addresses.

## Running it

    stet build
    tmp/main examples/harbor-museum.csv --on 2012-06-30 -o basins.svg
    tmp/main examples/harbor-museum.csv --on 2012-06-30 --list

| Option | Meaning |
|-|-|
| `--on DAY` | The day to examine, as YYYY-MM-DD. Days are in UTC. |
| `-o FILE` | Save to this file, and don't print. |
| `--gap-years N` | Mark hops whose captures are at least N years apart (2 by default). |
| `--fan-size N` | Fold similar addresses when there are at least N (5 by default). |
| `--list` | List every address and its fate as CSV, in place of the picture. |

It exits with 1 for a mistake in the captures, 2 for a wrong argument or a file that can't be read, and 3 if the output can't be written.

## The captures

A UTF-8 CSV file, or `-` for standard input. Rows and columns may be in any order, and other columns are ignored.

    url,timestamp,status,location
    http://example.org/old.htm,2004-02-09,301,/new/
    http://example.org/new/,20110902142500,200,
    http://example.org/new/,2016-05-20T08:00:00Z,404,

| An address ends at | When |
|-|-|
| a page | the last capture on its way has a 2xx status, or 304 |
| a dead end | that capture has a 4xx or 5xx status |
| a loop | its redirects never stop |
| an unknown | it reaches an address with no capture by that day, or a redirect with no location |

## What's proved, and what isn't

Proved, for any captures once they've been read:
- Every address that the captures name is considered exactly once, and uses its latest capture on or before the day.
- An address with no capture by that day is unknown. Nothing is a dead end unless the capture at its end shows an error.
- Following the redirects always finishes. It gives each address an end that they really lead to, and never stops short. An address has the same fate as its target.
- The years between two dates are counted as an age is.

Checked on every run that draws: the trees' counts add up to the number of distinct addresses.

Only tested: reading the file and spelling its addresses, breaking ties, the rest of which end gets which fate, which hops are marked, folding, the layout, and the SVG and CSV that are written. The fates are compared with a simple model, and the built program is run on up to 200,000 addresses.
