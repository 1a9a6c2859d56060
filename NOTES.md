# Notes

## Open questions
SPEC.md leaves these open. Each has the answer that the program follows for now.
- **Which check digit?** A number passes if it has nine digits and the last is the Luhn check digit of the others. Anything else, even a blank, is flagged.
- **What makes a return the oldest?** The order in which the desk received it, and not a filing date. It keeps its place when it's handed back or escalated. So whoever hands one back may be given it again.
- **Who is the taxpayer when the number is wrong?** The desk goes by the number as written, without spaces and hyphens. So it can't tell that a mistyped number and the right one are one person's. An amendment counts as a filing both of its own number and of its first original's.
- **What is an examiner cleared for?** A list of reasons, which has to cover all of a return's. An escalated return also needs a senior examiner.

## Rules that must always hold
1. Two examiners never hold filings of the same taxpayer at the same time.
2. An amended return is never handed out while its original is unresolved.
3. An examiner is always handed the oldest eligible return that they're cleared for, and never one that they aren't cleared for.
4. An identification number that fails its check digit is always flagged, and one that passes is never flagged for that reason.
5. A flagged return is never lost. It stays in the backlog until the examiner who holds it resolves it.
6. No identification number appears in a log or a backlog.

## Other rules
- A connection holds one return at a time, and only that connection can finish with it. An examiner who connects twice counts as two.
- A restart puts every held return back in the queue. So does 12 hours of silence from its holder, which ends any connection that isn't waiting in NEXT.
- Of the waiting examiners who are cleared for a return, the one who has waited longest is served first. Closing the sending side of a connection ends its wait.
- An amendment is refused until its original has been submitted, so the office has to submit clean returns too.
- An amendment may amend an amendment. It then waits for every unresolved return in that chain.
- Returns with a blank number, or the same wrong one, count as one taxpayer's, and are worked one at a time.
- A return that nobody is cleared for stays in the backlog. One that has been escalated can't be escalated again.
- A reference has 1 to 64 bytes, and a number at most 64. A return with a longer one, or with an unknown field, is refused as malformed.
- The backlog counts a return under each of its reasons, and once under "all".
- The log names a return only by its case number, since a reference may contain an identification number. A line is written after its change, so a crash or a disk failure can leave a change without one, and the holds that a crash ends aren't logged.
- When memory is full, new returns are refused, but examiners can go on working.
- A refused sign-in, or a line that isn't a command, closes the connection.
- Tokens and the staff file are read only at startup. The server won't start if a token's name isn't in the file.
