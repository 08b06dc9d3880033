# Reviews

## 2027-01-07, at 8719705: no bug found
Tried on the built program, with Postgres 15:
- **Two callers at once.** Some 24,000 random writes of every kind that staff and customers make, up to four at a time over two copies, against a model written for this review. Each batch ended as it would in some order, with no 5xx and no deadlock.
- **Strangers, repeats and odd input.** The order of a move's refusals for each role, ids out of range or spelled `01`, 900,000 repeated ids, reused keys, Unicode blanks, NULs, and feeders named `NULL` or with quotes.
- **Restarts.** The server was killed, and its database connection cut, halfway through a move of 280,000 reports. Nothing moved, and after the kill a retry under the same key moved them once.
- **Size.** That move took 8 s, as its split did, and 800 reports sent meanwhile were all filed. Also 160,000 unassigned incidents (2 s), pages of the longest texts, and a storm on 2,000 feeders after 100,000 closed incidents.
- **The database's own rules,** by trying to break them in psql.

### For the owner to decide
Each of these was seen, and is as README.md or NOTES.md says, but could hurt someone. Ann, Bo and Di are on North, and Cy is on South.
1. **One moved report can draw its whole feeder's new reports after it.** Cy starts C, and then Ann and Bo start A, which Red is assigned. Bo's is moved into C. Di's first report, a `wire_down`, then joins C, since that's older and is now on North too. Red, the crew on North's own fault, doesn't see it. Should a new report prefer an incident that wasn't brought to its feeder by a move?
2. **Reports that are moved into a `repaired` incident are in no queue.** Red records `repaired` on C, and Bo's `fire` is moved there. C keeps Red, so it isn't in the unassigned list, even with `?hazards=first`, and Bo is told that he has a crew. The `fire` is in `GET /hazards`, but a plain report would show only as C's null stage. This bears on the open question in NOTES.md.
3. **A merge can then release a crew at work in favor of that one.** After 2, Blue is `repairing` A, and A is merged into C. C keeps Red, whose last word was `repaired`, and Blue loses sight of the work. Rule 8 holds only because a crew whose `repaired` was cleared counts as unfinished.
4. **A crew's notes don't follow a moved report.** Red notes Bo's gate code on A, and Bo's is moved into C. C's crew can't read the note, and nothing in C says where the report came from.
5. **Another program can mark an incident with a live hazard `repaired`, or close it for good.** It can also rewrite a report's description or customer. The database accepted each of these from psql.
6. **A very large move holds up reports on unrelated feeders.** With 30 reports waiting behind the move above, a `fire` on a third feeder took 6 s to file. Reads didn't wait.
7. **A retry doesn't get the first reply if that was over 1 MiB.** A move into an incident on 5,300 feeders with 200-character names got 200, and then 409 under the same key, saying that it was already done.
