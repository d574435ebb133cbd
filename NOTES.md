# Notes

## Open questions
- **Which addresses count?** The spec doesn't say whether an address exists before its first capture. Here every address in the file counts on every day, whether it was captured or only named as a redirect's target, so that two days' totals can be compared.
- **Which capture wins a tie?** Of two captures of one address at the same instant, the later row is used. A date with no time means midnight, so two such rows for one day tie.
- **How far is "years apart"?** Two whole calendar years or more, in either direction, unless the user says otherwise.
- **Is every error a dead end?** Any status from 400 up is, even a 403 or a 503 that may have passed. The status is shown, so that the reader can judge.

## Rules that must always hold
1. Each address is judged by its latest capture on or before the day I chose, and never by a later one.
2. An address with no capture by that day is shown as unknown. Nothing is called dead unless a capture shows an error.
3. An address is shown with the page, dead end, loop or unknown that its forwarding really leads to, however long the chain is.
4. Every address is drawn once, so the counts across all the trees equal the number of distinct addresses.
5. A hop between captures made years apart is always marked, even inside a fan, and no other hop is.
6. A row that can't be read is reported, and never skipped or guessed at.
