# Notes

## Rules that must always hold
1. Two examiners never hold filings of the same taxpayer at the same time.
   - A taxpayer is known by their number, without its spaces and hyphens. So returns with a blank number, or with the same wrong one, are one taxpayer's.
   - A return counts under its latest correction, or else under the number that it was filed with.
   - An amendment also counts under the number that its first original counts under, whenever the amendment arrived. The first original is the return that began its chain of amendments. The numbers and corrections of any amendments in between don't count.
2. An amended return is never handed out while its original is unresolved, or any return further back in its chain. A suspended return is unresolved.
3. Returns go out oldest first, to the examiner who has waited longest. A return is eligible unless rule 1, 2 or 7 holds it back.
   - The oldest eligible return that any waiting examiner is cleared for goes to whichever of those examiners has waited longest. That repeats until none of them is cleared for an eligible return, so an older return that none of them is cleared for holds nobody up.
   - Nobody is handed a return that they aren't cleared for.
   - The oldest return is the one that the desk received first, whatever its filing date and whatever has happened to it since. So whoever hands one back may be given it again.
   - A return is handed out in the same change that frees it. So an examiner whose NEXT arrives while that's being saved gets only what is left.
4. An identification number that fails its check digit is always flagged, and one that passes is never flagged for that reason. This goes by the number as filed.
5. A flagged return is never lost. It stays in the backlog until the examiner who holds it resolves it.
6. No identification number appears in a log or a backlog.
7. A suspended return is never handed out before its reply or its time, and always comes back once either has come. It's back within a second of its time, however many returns wait behind a held blank one, or else once a failing disk works again. README.md's limits give the two exceptions, which are a wrong clock and very many unlike amendments.
8. Nobody resolves or suspends a return that has a reply they haven't been shown.
9. Only a return's holder is ever shown its notes.
10. A correction is saved before it's confirmed, and everyone who is later handed the return sees the latest one.
11. Only a return's holder can correct it, and only to a number that passes its check.
12. No token under 16 bytes signs anyone in.
13. No token appears in the log.

## Other rules

### Returns
- A number passes if it has nine digits and the last is the Luhn check digit of the others. Anything else, even a blank, is flagged.
- A reference has 1 to 64 bytes, and a number at most 64, with its spaces and hyphens. A return with a longer one, or with an unknown field, is refused as malformed, and so is a correction with a longer number.
- Repeating a correction is `OK`, and is logged again. A refused correction isn't logged.
- The backlog counts a return under each of its reasons, and once under "all". An escalated return that's suspended counts as both.

### Suspensions and replies
- While a return is suspended, its taxpayer's other returns may be worked. It comes back to any cleared examiner, and only its latest suspension's time counts.
- A suspension is timed by the machine's clock, which runs while the server is stopped. The server doesn't listen until it has ended all that fell due while it was stopped.
- There's no limit on how many notes a return has. They're dropped when it's resolved.
- A reply counts as shown only to the connection that was sent it. `ERR not_held` comes before `ERR unread`, and an unread reply doesn't stop an escalation, a handback, a correction or a disconnect.

### Connections
- A connection holds one return at a time, and only that connection can finish with it. An examiner who connects twice counts as two.
- A restart puts every held return back in the queue. So does 12 hours of silence from its holder, which ends any connection that isn't waiting in NEXT.
- Closing the sending side of a connection ends its wait.
- A wait whose time runs out first lets the changes that are being saved finish, since one may hand it a return. If the disk is failing then, and any change was tried during the wait, the reply is `ERR down` and not `NONE`.
- A new connection is closed after a minute of silence, and any connection is closed if it takes more than a minute over a line once that's begun. So signing in may take a minute of silence and then a minute over its line.
- An examiner's connection is closed at once, even if the disk is failing. Until the disk works again their return may stay held, and the closed connection still counts toward `ERR busy`.
- Tokens and the staff file are read only at startup. The server won't start if a token's name isn't in the file, and its error doesn't say which name that is.

### The log
- The log names a return only by its case number, since a reference may contain an identification number.
- Changes are logged in the order that they were made, and a handout after whatever freed its return.
- A line is written after its change, so a crash or a disk failure can leave a change without one, and the holds that a crash ends aren't logged. If lines are dropped because their reader stalls, a later one says how many.
- An examiner who disconnects before they're told of a return has its return to the queue logged, but no handout.
- An expiry names no member, and a suspension that a reply ends has no expiry.

### Memory
- When memory is full, new returns are refused, and so are replies that end no suspension, but examiners can go on working. It counts as full at 70% of the limit, less room for one connection from each examiner in the staff file, and less 2 MB for notes and corrections. Once that's used too, SUSPEND, CORRECT and every REPLY get `ERR down`. Far more connections than that can still use up what's left.
