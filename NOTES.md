# Notes

## Open questions
None.

## Rules that must always hold
1. Each address is judged by its latest capture on or before the day I chose, and never by a later one.
2. An address with no capture by that day is shown as unknown. Nothing is called dead unless a capture shows an error.
3. An address is shown with the page, dead end, loop or unknown that its forwarding really leads to, however long the chain is.
4. Every address is drawn once, so the counts across all the trees equal the number of distinct addresses.
5. A hop between captures made years apart is always marked, even inside a fan, and no other hop is.
6. A row that can't be read is reported, and never skipped or guessed at.
7. An address is shown as a loop only if its redirects never stop, and never because of a correction.
8. A row with a broken location is always reported, and its address is still counted.
9. A revisit never borrows from a later capture, another address or another digest.
10. Every CDX row becomes a capture, is counted as set aside, or stops the run.
11. The same captures in the same order give the same list and picture, as CSV or CDX, in one file or many.
12. Naming an error page never changes where any address ends, or the fate of one that ends elsewhere.
13. `-o` never changes an existing file, unless it's empty or begins as a picture or a list does.
14. An address's redirect to itself never hides a page, an error or another redirect captured at the same instant, whatever the rows' order.
15. Whether loops are folded together never depends on which of their members sorts first.

## Other rules
- Every address in the files counts on every day, whether it was captured or only named as a redirect's target, so that two days' totals can be compared.
- "Years apart" is two whole calendar years or more, in either direction, unless the user says otherwise.
- Any status from 400 up is a dead end, even a 403 or a 503 that may have passed. The status is shown, so that the reader can judge.
- `--error-page` says that what a page shows is an error, so it only has an effect if the address's chosen capture shows the page, with a 2xx or 304 status of its own or from its original. By rule 2, a named address stays unknown if it has no capture by that day, or uses a redirect whose location is missing or broken, a correction, or a revisit with no original.
- An error page's URL is read as a captured url is, so it has to be UTF-8. The first that isn't a whole address stops the run, before any file is read.
- An error page is among the files' addresses if the list has it, even as a target that was never captured. The others are reported after the two counts, once for each merged spelling and in the order given, even if the output then can't be written.
- A captured url needn't be on the web, so `file:///x` and `http://a b.org/` are accepted and counted.
- Two spellings are one address if they differ only in the case of the scheme or host, the case of an escape's two hex digits in the path or query, a default port, a fragment, `.` and `..` segments, or a missing `/` after the host. `http` and `https`, `www.`, a trailing slash and an escape for a plain character, such as `%7E` for `~`, all make different addresses, except that `%2e` counts as a dot in a `.` or `..` segment. Only ASCII letters lose their case in a host, so the forms of an international host stay apart.
- Spaces, quotes, angle brackets, backslashes and non-ASCII characters in an address are percent-encoded, and shown that way. An escape in a path or a query is shown in upper case, and a `%` without two hex digits after it stays as it is.
- A redirect is a *correction* if it leads to its own address under another spelling. To tell, a relative location is completed from the url as written, both fragments are dropped, and the two texts are compared. If they're the same, it's a true redirect to itself.
- Completing a location resolves its `.` and `..` segments, but not `%2e`, and changes no other character. A whole location is compared as it's written.
- Of two captures of one address at the same instant, a revisit with no original gives way to every other kind, a correction to all the rest, and then a redirect straight to that same address to all that are left, even a redirect whose location is missing or broken. A revisit that has an original is of its original's kind. Other ties go to the later row. A date with no time means midnight, so two such rows for one day tie.
- An address whose chosen capture is a correction is unknown, and ends at itself. The list gives its date and status, with no location or years, and the picture says that it only corrects a spelling.
- A location counts only on a 3xx row other than 304. A location of `-` is empty.
- A location is *broken* if it can't be read as an address, like `http:/b`, `http://`, `///b` or `12:30.html`. Its target is never guessed. It's listed like a redirect with no location, and the picture says that it's broken.
- Each broken location gets a warning with the line where its row starts, in the file's order, whether or not that capture is used. If a bad row stops the run, the warnings for the rows above it come first.
- The first bad row stops the run, even if it's dated after the chosen day. A status outside 200 to 599 is bad.
- A file that isn't UTF-8 is refused before any of its rows is read, with the line of its first bad byte, even if that row would be set aside.
- Several files are read in the order given, as if their rows were one file's, and the first that's bad or can't be read stops the run. A message about a line then names its file as given, so standard input is `-`. A file may be given twice, but `-` may not.
- A file is CDX if its first line that isn't blank begins with the word `CDX` and has no comma. Any other is CSV, even if its first column is named `CDX`. A byte-order mark is ignored.
- A CDX header is the word `CDX` and single ASCII letters, whose case matters. It needs `a`, `b`, `s` and `r`, and can't repeat those, `m` or `k`. It sets the fields as far as the next header or the end of its file. Any other line that isn't blank is a row, even if its first field is `CDX`.
- Only spaces separate CDX fields, and `-` is empty. A row with the wrong number of fields is bad, even if it would be set aside.
- A CDX row is *set aside* if its url begins with `dns:`, `filedesc:`, `metadata:`, `urn:`, `warcinfo:` or `whois:`, in any case, or if it has no status and its media type isn't exactly `warc/revisit`. Its other fields aren't checked, and it names no address. A CSV row is never set aside.
- A `warc/revisit` row with a status is an ordinary capture. One without is a capture at its own time and row, which takes its status and location from its *original*: the latest capture in any file, made at or before it, with a status of its own and the same address and digest. Ties go as usual. Digests are compared as written, a missing one matches nothing, and a CSV row has none.
- Such a revisit's own location is ignored. It's a correction, or broken, just if its original is, however its own url is spelled, and it gets no second warning.
- An address whose chosen capture is a revisit with no original is unknown, and ends at itself. The list gives only its date, and the picture says "revisit with no original". A hop from or to any revisit is measured by the revisit's own date.
- The counts of rows set aside and of revisits with no original cover all files and dates. They're printed in that order, after any warnings, once all files are accepted, even if the output then can't be written. A count of zero is left out.
- A quoted cell may have several lines, but it's refused if its pieces, between commas or line breaks, include two of these: a whole address, a timestamp and a status. Two stray quotes would otherwise hide the rows between them. A url or a redirect's location can't have several lines.
- Times are compared to the microsecond, and a leap second counts as the last instant of its day.
- A hop to an address with no capture by that day is never marked.
- Addresses are similar if they're on one site and have the same folder and file type, or the same path and a query, whatever their numbers. The two digits of an escape aren't a number, but digits after it are. While more than 8 are left unfolded in one place, those in the same top folder are folded too, and then those on the same site.
- The addresses in a fan share their fate, status and mark, and any reason for being unknown. A named page with a 2xx or 304 status reads like "200 error page", and is only folded with others that read the same. An address that 10 or more others drain through is never put in a fan, though it may be in a chain. All that are in a loop, or enter it, drain through each of its members.
- Similar ends, and similar loops, are folded into one tree. Loops are similar if they match hop by hop, starting from some member of each. A branch that points at a fan forwards to one of its addresses, and its tooltip and `--list` say which.
- Similar addresses that forward to each other in single file are folded into a chain, unless they're in a loop.
- A label longer than 56 characters loses its middle, and a tooltip lists at most 20 addresses.
- Each fate in the bar of shares is labeled with its name and its percentage of the addresses. That's rounded to the nearest whole number, so they may not add up to 100, and a share that would round to none or all, but isn't, is shown as <1% or >99%.
- For an address that drains into a loop, `ends_at` in the list is one member of that loop, and the same one for all of them.
- For `-o`, a list's first line ends at LF, CR LF or the end of the file, and nothing may come before its header or `<svg`, not even a byte-order mark. A file whose first row names the four columns of captures is refused even if it begins with `<svg`. One that can't be read to find out is refused with exit code 3.
- The file that `-o` names is checked before any captures are read, and again just before it's saved.
- `/dev/stdout`, `/dev/stderr`, `/dev/fd/1` and `/dev/fd/2` count as devices, even if the shell has sent them to a file. The output is added to that file as if it were printed, unless it's a CSV or CDX file of captures.
