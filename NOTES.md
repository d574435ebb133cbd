# Notes

## Open questions
None.

## Rules that must always hold
1. Each address is judged by its latest capture on or before the day I chose, and never by a later one.
2. An address with no capture by that day is shown as unknown. Nothing is called dead unless a capture shows an error.
3. An address is shown with the page, dead end, loop or unknown that its forwarding really leads to, however long the chain is. It's shown as a loop only if its redirects never stop, and never because of a correction.
4. Every address is drawn once, so the counts across all the trees equal the number of distinct addresses.
5. A hop between captures made years apart is always marked, even inside a fan, and no other hop is.
6. Every row becomes a capture, is counted as set aside, or stops the run. One that can't be read is reported, and never skipped or guessed at.
7. A row with a broken location is always reported, and its address is still counted.
8. A revisit never borrows from a later capture, another address or another digest.
9. The same captures in the same order give the same list and picture, as CSV or CDX, in one file or many.
10. Naming an error page never changes where any address ends, or the fate of one that ends elsewhere.
11. `-o` never changes an existing file, unless it's empty or begins as a picture or a list does.
12. An address's redirect to itself never hides a page, an error or another redirect captured at the same instant, whatever the rows' order.
13. Whether loops are folded together never depends on which of their members sorts first.

## Other rules
These are the rules that neither SPEC.md nor README.md gives.

### Files and rows
- The first file that's bad or can't be read stops the run, and so does the first bad row, even if it's dated after the chosen day. A file may be given twice, but `-` may not. A message names a file as it was given, so standard input is `-`.
- A file that isn't UTF-8 is refused before any of its rows is read, with the line of its first bad byte, even if that row would be set aside.
- A file is CDX if its first line that isn't blank begins with the word `CDX` and has no comma. Any other is CSV, even if its first column is named `CDX`. A byte-order mark is ignored.
- A CDX header is the word `CDX` and single ASCII letters, whose case matters. It can't repeat `a`, `b`, `s`, `r`, `m` or `k`, and only holds in its own file. Any other line that isn't blank is a row, even if its first field is `CDX`.
- Only spaces separate CDX fields, so a tab doesn't. A row with the wrong number of fields is bad, even if it would be set aside.
- A bookkeeping url, such as `dns:`, may be in any case, but `warc/revisit` has to be written exactly. The other fields of a row that's set aside aren't checked, and it names no address.
- A status outside 200 to 599 is bad, and so is a url or a redirect's location of several lines.
- Times are compared to the microsecond, and a leap second counts as the last instant of its day. A date with no time means midnight, so two such rows for one day tie.

### Addresses and locations
- Every address in the files counts on every day, whether it was captured or only named as a redirect's target, so that two days' totals can be compared.
- A captured url needn't be on the web, so `file:///x` and `http://a b.org/` are accepted and counted.
- A missing `/` after the host makes no difference to an address, and `%2e` counts as a dot in a `.` or `..` segment. `http` and `https`, `www.` and a trailing slash all make different addresses.
- Spaces, quotes, angle brackets, backslashes and non-ASCII characters in an address are percent-encoded, and shown that way. Escapes are put in upper case in the path and the query alone, and a `%` without two hex digits after it stays as it is.
- A location counts only on a 3xx row other than 304. A location of `-` is empty.
- The locations `http://`, `///b` and `12:30.html` are broken too. A broken location's target is never guessed.
- To tell a correction from a true redirect to itself, the url and the location are compared as written, without their fragments. If they're the same, it's a true one. A relative location is first completed from the url, which resolves its `.` and `..` segments, but not `%2e`, and changes no other character.
- A revisit that has an original is of its original's kind, in a tie too, where it keeps its own row. So it's a correction, or broken, just if its original is, however its own url is spelled.

### Messages
- Each broken location gets a warning with the line where its row starts, in the file's order, whether or not that capture is used. A revisit that borrows it gets none. If a bad row stops the run, the warnings for the rows above it come first.
- The counts of rows set aside and of revisits with no original cover all files and dates. They follow any warnings, once all files are accepted. They and the missing error pages are reported even if the output then can't be written.
- An error page's URL is read as a captured url is, so it has to be UTF-8. The first that isn't a whole address stops the run, before any file is read.
- An error page is among the files' addresses if the list has it, even as a target that was never captured. The others are reported once for each merged spelling, in the order given.

### The list and the picture
- An address whose chosen capture doesn't forward ends at itself, and the list gives it no location or years. That includes a redirect whose location is missing or broken, a correction, and a revisit with no original, which has no status either. The picture says which of those it is.
- For an address that drains into a loop, `ends_at` in the list is one member of that loop, and the same one for all of them.
- A hop's years apart are counted in either direction, and from a revisit's own date.
- The picture shows a dead end's status, so that the reader can judge one that may have passed, such as a 403 or a 503.
- A label longer than 56 characters loses its middle, and a tooltip lists at most 20 addresses.
- A fate's percentage of the addresses is rounded to the nearest whole number, so they may not add up to 100, and a share that would round to none or all, but isn't, is shown as <1% or >99%.

### Folding
- Addresses are similar if they're on one site and have the same folder and file type, or the same path and a query, whatever their numbers. The two digits of an escape aren't a number, but digits after it are. While more than 8 are left unfolded in one place, those in the same top folder are folded too, and then those on the same site.
- The addresses in a fan share their fate, status and mark, and any reason for being unknown.
- An address that 10 or more others drain through is never put in a fan, though it may be in a chain. All that are in a loop, or enter it, drain through each of its members.
- Similar ends, and similar loops, are folded into one tree. Loops are similar if they match hop by hop, starting from some member of each. A branch that points at a fan forwards to one of its addresses, and its tooltip and `--list` say which.
- The addresses in a loop are never folded into a chain.

### `-o`
- For `-o`, a list's first line ends at LF, CR LF or the end of the file, and nothing may come before its header or `<svg`, not even a byte-order mark. A file whose first row names the four columns of captures is refused even if it begins with `<svg`. One that can't be read to find out is refused with exit code 3.
- The file that `-o` names is checked before any captures are read, and again just before it's saved.
- `/dev/stdout`, `/dev/stderr`, `/dev/fd/1` and `/dev/fd/2` count as devices, even if the shell has sent them to a file. The output is added to that file as if it were printed, unless it's a CSV or CDX file of captures.
