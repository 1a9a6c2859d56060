# Reviews

## 2027-01-07, at 1daaea0

### Bug: suspensions end late behind a queue of blank returns
**Input.** Submit 20,000 returns with a blank number, and then 200 flagged returns of 200 other taxpayers. One examiner takes the first blank return and keeps it. 200 more examiners each take one of the others, suspend it so that all 200 fall due within the same second, and wait in NEXT.

**The right answer.** All 200 are back within a second of their time. NOTES.md says that a suspension "ends within a second of its time, or once the disk works again", and the disk was working. README.md's limit on blanks gives the cost of one handout, but makes no exception to that rule.

**What it did.** The suspensions ended late, and a SUBMIT sent meanwhile went unanswered for up to 1.4 s, or 22 s with 200,000 blanks. Every return did come back.

| Blank returns | Suspensions, and waiting examiners | From the last one's time until none was suspended |
|-|-|-|
| 1 | 200 | 0.1 s |
| 20,000 | 200 | 2 s |
| 50,000 | 100 | 2.5 s |
| 200,000 | 20 | 1.7 s |
| 200,000 | 200 | 25 s |
| 200,000 | 500 | 67 s |

### For the owner to decide
Each of these was seen, and README.md or NOTES.md names all but the last. In them 046454286 passes its check, and the other numbers fail.
- **Two examiners can work one person's filings after a correction.** A and its amendment B are filed with 046454287, and C with 046454286. A is corrected to 046454286 and resolved. B and C then go to two examiners at once, and B's handout doesn't show that its original was corrected. The ticket asks for this.
- **So can they after an amendment.** A has 046454287, a clean B amends it with 046454286, and C amends B with 046454288. Once A is resolved, C is held at the same time as another return with 046454286.
- **A traced number can't be recorded while someone else holds that taxpayer.** CORRECT gets `ERR taxpayer_held`, and both examiners go on holding what the first now knows to be one person's filings. This is NOTES.md's open question.
- **Blank returns can stall the desk.** With 200,000 queued and one held, a SUBMIT waited 15 s after 200 idle examiners disconnected.
- **One return's replies can fill the desk.** Under a 64 MB limit it took 68,341 of them, and the return's handout was 210 MB. Resolving it freed the room. When corrections had used the reserve too, the reply to a suspended return got `ERR down`, so that return stayed suspended.
- **The log loses lines if its reader stalls.** It lost 48,045 of 60,000, and said so.
- **After a crash, a journal that's been cut short opens.** With the server killed and data/state.1 cut in half, it started with 17 of 50 confirmed returns, and only warned of 107 incomplete bytes. After a clean stop, the same cut is refused. That's the store's way of starting, so it matters for a folder that's copied after a crash.

### What else was tried
All of it on the built program, and none showed a bug:
- 120 random runs of 500 steps against a separate model, with amendment chains, corrections, suspensions, replies, mixed clearances, waiting examiners, disconnects and restarts. Each reply and backlog was compared.
- 16 examiners and 3 offices racing for a minute over 28,243 returns. No number was held twice, each return was resolved once, and the log was complete and in order. Also 8,000 examiners waiting at once.
- Odd JSON, extreme amounts and times, control characters in references, numbers and notes, a last line cut short, strangers, and members without the right to a command.
- Failing syncs and a full disk while returns were held, corrected and falling due. A damaged, missing or linked journal, and a second server on the same data.
- Restarting a full desk, and working it down to empty.
- Slow callers. One that was silent for 50 s and took 50 s more over its LOGIN line was signed in, though NOTES.md gives a minute. That's the listener's way of timing callers.

Not tried: the 12 hours of silence, a change of the clock, and the throttle on wrong tokens.
