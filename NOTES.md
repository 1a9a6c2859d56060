# Notes

## Open questions
SPEC.md leaves these open. Each has the answer that the program follows for now.
- **Which check digit?** A number passes if it has nine digits and the last is the Luhn check digit of the others. Anything else, even a blank, is flagged.
- **What makes a return the oldest?** The order in which the desk received it, and not a filing date. It keeps its place when it's handed back or escalated. So whoever hands one back may be given it again.
- **Who is the taxpayer when the number is wrong?** The desk goes by the number as written, without spaces and hyphens. So it can't tell that a mistyped number and the right one are one person's. An amendment counts as a filing both of its own number and of its first original's.
- **What is an examiner cleared for?** A list of reasons, which has to cover all of a return's. An escalated return also needs a senior examiner.

## Rules that must always hold
1. Two examiners never hold filings of the same taxpayer at the same time.
2. An amended return is never handed out while its original is unresolved.
3. An examiner is always handed the oldest eligible return that they're cleared for, and never one that they aren't cleared for.
4. An identification number that fails its check digit is always flagged, and one that passes is never flagged for that reason.
5. A flagged return is never lost. It stays in the backlog until the examiner who holds it resolves it.
6. No identification number appears in a log or a backlog.
