# Reviews

## 2027-01-07, at 1daaea0

### Bug: suspensions end late behind a queue of blank returns
**Input.** Submit 20,000 returns with a blank number, and then 200 flagged returns of 200 other taxpayers. One examiner takes the first blank return and keeps it. 200 more examiners each take one of the others, suspend it so that all 200 fall due within the same second, and wait in NEXT.

**The right answer.** All 200 are back within a second of their time. NOTES.md says that a suspension "ends within a second of its time, or once the disk works again", and the disk was working. README.md's limit on blanks gives the cost of one handout, but makes no exception to that rule.

**What it did.** The suspensions ended late, and a SUBMIT sent meanwhile went unanswered for up to 1.4 s, or 22 s with 200,000 blanks. Every return did come back.

| Blank returns | Suspensions, and waiting examiners | From the last one's time until none was suspended |
|-|-|-|
| 1 | 200 | 0.1 s |
| 20,000 | 200 | 2 s |
| 50,000 | 100 | 2.5 s |
| 200,000 | 20 | 1.7 s |
| 200,000 | 200 | 25 s |
| 200,000 | 500 | 67 s |

### For the owner to decide
Each of these was seen, and README.md or NOTES.md names all but the last. In them 046454286 passes its check, and the other numbers fail.
- **Two examiners can work one person's filings after a correction.** A and its amendment B are filed with 046454287, and C with 046454286. A is corrected to 046454286 and resolved. B and C then go to two examiners at once, and B's handout doesn't show that its original was corrected. The ticket asks for this.
- **So can they after an amendment.** A has 046454287, a clean B amends it with 046454286, and C amends B with 046454288. Once A is resolved, C is held at the same time as another return with 046454286.
- **A traced number can't be recorded while someone else holds that taxpayer.** CORRECT gets `ERR taxpayer_held`, and both examiners go on holding what the first now knows to be one person's filings. This is NOTES.md's open question.
- **Blank returns can stall the desk.** With 200,000 queued and one held, a SUBMIT waited 15 s after 200 idle examiners disconnected.
- **One return's replies can fill the desk.** Under a 64 MB limit it took 68,341 of them, and the return's handout was 210 MB. Resolving it freed the room. When corrections had used the reserve too, the reply to a suspended return got `ERR down`, so that return stayed suspended.
- **The log loses lines if its reader stalls.** It lost 48,045 of 60,000, and said so.
- **After a crash, a journal that's been cut short opens.** With the server killed and data/state.1 cut in half, it started with 17 of 50 confirmed returns, and only warned of 107 incomplete bytes. After a clean stop, the same cut is refused. That's the store's way of starting, so it matters for a folder that's copied after a crash.

### What else was tried
All of it on the built program, and none showed a bug:
- 120 random runs of 500 steps against a separate model, with amendment chains, corrections, suspensions, replies, mixed clearances, waiting examiners, disconnects and restarts. Each reply and backlog was compared.
- 16 examiners and 3 offices racing for a minute over 28,243 returns. No number was held twice, each return was resolved once, and the log was complete and in order. Also 8,000 examiners waiting at once.
- Odd JSON, extreme amounts and times, control characters in references, numbers and notes, a last line cut short, strangers, and members without the right to a command.
- Failing syncs and a full disk while returns were held, corrected and falling due. A damaged, missing or linked journal, and a second server on the same data.
- Restarting a full desk, and working it down to empty.
- Slow callers. One that was silent for 50 s and took 50 s more over its LOGIN line was signed in, though NOTES.md gives a minute. That's the listener's way of timing callers.

Not tried: the 12 hours of silence, a change of the clock, and the throttle on wrong tokens.

## 2027-01-07, a second review, at 23f729b
It looked where the first didn't, and found no new bug. The code hasn't changed, so the bug above is still to be fixed.

### For the owner to decide
Each of these was seen. The two about the clock were seen with the real main on a simulated clock.
- **Clean returns alone can fill the desk.** Under a 32 MB limit, SUBMIT got `ERR down` after 290,554 clean returns, with an empty backlog and so nothing to resolve. README.md says that their receipts and numbers are kept, and no command retires a past year's.
- **A large staff file can make an empty desk full.** With 1,500 more examiners under a 64 MB limit, the server started, and the first SUBMIT got `ERR down`. That follows from NOTES.md's rule on memory.
- **A clock that's briefly wrong affects suspensions for good.** It was set a year ahead for a few seconds, and then put right. A 30-day suspension had ended, and stayed ended. A 2-second one that was made meanwhile still hadn't ended a minute later.
- **A small step back of the clock lengthens the next suspensions.** Just after a step back of 55 s, a 2-second suspension took 57 s, and its note's time was 55 s ahead of the clock. After a step of 70 s or an hour it took 2 s. That's the store's way of keeping time, so it isn't counted as a bug, but NOTES.md's "within a second" doesn't allow for it.
- **Amendments that an earlier build received slow the searches that pass them.** With 50,000 from 3a39e93 waiting for their originals, a NEXT and a RESOLVE took 95 ms. README.md names this.
- **Wrong tokens aren't throttled through a tunnel.** 500 in a row from the loopback address each got `ERR denied`, and none `ERR busy` as README.md has it. The library exempts local and private addresses. A token of one byte is accepted at startup with a warning, so this matters if the tokens aren't random.
- **A token that's written before its name is logged.** With `TOKENS=0123456789abcdef0:a` the server refuses to start, and its error quotes the token as a name that isn't in the staff file.

### What else was tried
None of it showed a bug. On the built program:
- Data from four earlier builds, and from all four in turn, after a clean stop and after a kill. Its amendments and escalations were kept, and its returns took replies and corrections.
- SIGTERM and kills amid batched SUBMITs and resolutions, and kills just after a rewrite of the journal began. Nothing that was confirmed was lost or came back.
- Resolving a return with 500 amendments scattered among 50,000 others, and working a chain of 20,000 amendments, every other one clean.
- 30,000 suspensions falling due within about a second, with no blanks, while running and while stopped. They ended on time, and each expiry was logged.
- A full desk with a failing disk, with all 132,734 returns escalated and then a restart, and with up to 4,000 examiners timing out or disconnecting together.
- 37,000 connections that each corrected a return and were reset while holding one. Memory stayed under 9 MB, and no hold was left.
- Lines of nearly 64 KiB, CRLF, split lines, half-closed connections, requests queued behind a wait, a holder who stops reading a 23 MB handout, 600 strangers against 96 slots, and faulty staff files and tokens.

With the real main on a simulated clock and disk:
- The 12 hours of silence, which count from the holder's last request and ignore a change of the date.
- Syncs that take from 3 s to 10 minutes, while a correction frees a return for an examiner whose wait runs out.
- A resolved return's note was gone from the files after a day, with or without restarts.

Not tried: wrong tokens from a public address, and a workstation that drops off the network while it waits.
