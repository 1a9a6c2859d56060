# Notes

## Rules that must always hold
1. Two examiners never hold filings of the same taxpayer at the same time.
2. An amended return is never handed out while its original is unresolved.
3. An examiner is always handed the oldest eligible return that they're cleared for, and never one that they aren't cleared for.
4. An identification number that fails its check digit is always flagged, and one that passes is never flagged for that reason.
5. A flagged return is never lost. It stays in the backlog until the examiner who holds it resolves it.
6. No identification number appears in a log or a backlog.
7. No return goes to an examiner while one who has waited longer, and is cleared for it, is still waiting.
8. No return is handed out while an older eligible one could go to a waiting examiner.
9. No examiner is left waiting while a return that they're cleared for is eligible.
10. A suspended return is never handed out before its reply or its time, and always comes back once either has come.
11. Nobody resolves or suspends a return that has a reply they haven't been shown.
12. Only a return's holder is ever shown its notes.
13. A correction is saved before it's confirmed, and everyone who is later handed the return sees the latest one.
14. Only a return's holder can correct it, and only to a number that passes its check.
15. No token under 16 bytes signs anyone in.
16. No token appears in the log.
17. A suspension ends within a second of its time, however many returns wait behind a held blank one. The exception is very many unlike amendments, which README.md gives as a limit.

In all of these, a suspended return is unresolved and isn't eligible. A corrected return is a filing of its corrected number's taxpayer, and so is every amendment whose first original it is. But rule 4 goes by the number as filed.

## Other rules
- A number passes if it has nine digits and the last is the Luhn check digit of the others. Anything else, even a blank, is flagged.
- The oldest return is the one that the desk received first, whatever its filing date. It keeps its place when it's handed back, escalated or suspended. So whoever hands one back may be given it again.
- A taxpayer is known by the number as written, without spaces and hyphens. An amendment counts as a filing both of its own number and of its first original's.
- A corrected return counts under its latest correction, in place of its own number as filed. An amendment counts under its first original's latest correction, in place of that original's number as filed, whenever it arrives. The numbers and corrections of amendments in between don't count. If an earlier build resolved the original and dropped its correction, the number as filed counts.
- Only a return that was flagged for its number can be corrected. It keeps its reasons, its place and its notes, and an unread reply stays unread. Repeating a correction is `OK`, and is logged again.
- A correction gets `ERR taxpayer_held` while another connection holds a return that counts under that number. Returns that nobody holds don't stop it. A refused correction isn't logged.
- An examiner is cleared for a list of reasons, which has to cover all of a return's. An escalated return also needs a senior examiner.
- However returns become eligible, the oldest one that any waiting examiner is cleared for goes to whichever of those examiners has waited longest. That repeats until no waiting examiner is cleared for an eligible return. An older return that none of them is cleared for holds nobody up.
- A return is handed out in the same change that frees it. So an examiner whose NEXT arrives while that's being saved gets only what is left.
- A connection holds one return at a time, and only that connection can finish with it. An examiner who connects twice counts as two.
- A restart puts every held return back in the queue. So does 12 hours of silence from its holder, which ends any connection that isn't waiting in NEXT.
- Closing the sending side of a connection ends its wait.
- A wait whose time runs out first lets the changes that are being saved finish, since one may hand it a return. If the disk is failing then, and any change was tried during the wait, the reply is `ERR down` and not `NONE`.
- An amendment is refused until its original has been submitted, so the office has to submit clean returns too.
- An amendment may amend an amendment. It then waits for every unresolved return in that chain.
- Returns with a blank number, or the same wrong one, count as one taxpayer's, and are worked one at a time until they're corrected.
- A return that nobody is cleared for stays in the backlog. One that has been escalated can't be escalated again.
- A suspended return's amendments go on waiting, but its taxpayer's other returns may be worked. It comes back to any cleared examiner, and only its latest suspension's time counts.
- A suspension is timed by the machine's clock, which runs while the server is stopped. It ends within a second of its time, or once the disk works again. The server doesn't listen until it has ended all that fell due while it was stopped.
- The first start on an earlier build's data writes to the data folder, and the server doesn't listen until that's saved.
- A reply is taken for any unresolved return, and adds its note even if it's a repeat. There's no limit on how many notes a return has. They're dropped when it's resolved.
- A reply counts as shown only to the connection that was sent it. `ERR not_held` comes before `ERR unread`, and an unread reply doesn't stop an escalation, a handback or a disconnect.
- A reference has 1 to 64 bytes, and a number at most 64, with its spaces and hyphens. A return or a correction with a longer one, or with an unknown field, is refused as malformed.
- The backlog counts a return under each of its reasons, and once under "all". An escalated return that's suspended counts as both.
- The log names a return only by its case number, since a reference may contain an identification number. Changes are logged in the order that they were made, and a handout after whatever freed its return. A line is written after its change, so a crash or a disk failure can leave a change without one, and the holds that a crash ends aren't logged. If whatever reads the log stalls, lines are dropped, and a later one says how many. An examiner who disconnects before they're told of a return has its return to the queue logged, but no handout. An expiry names no member, and a suspension that a reply ends has no expiry.
- When memory is full, new returns are refused, and so are replies that end no suspension, but examiners can go on working. It counts as full at 70% of the limit, less room for one connection from each examiner in the staff file, and less 2 MB for notes and corrections. Once that's used too, SUSPEND, CORRECT and every REPLY get `ERR down`. Far more connections than that can still use up what's left.
- A refused sign-in, or a line that isn't a command, closes the connection. So does taking more than a minute to sign in, or to finish a line once it's begun.
- An examiner's connection is closed at once, even if the disk is failing. Until the disk works again their return may stay held, and the closed connection still counts toward `ERR busy`.
- Tokens and the staff file are read only at startup. The server won't start if a token's name isn't in the file, and its error doesn't say which name that is.
