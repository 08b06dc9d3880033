# Reviews
The owner has accepted points 2, 4, 5, 6, 7 and 9 below. Points 1, 3 and 8, and the bug, have been fixed.

## 2027-01-07, at 8719705: no bug found
Tried on the built program, with Postgres 15:
- **Two callers at once.** Some 24,000 random writes of every kind that staff and customers make, up to four at a time over two copies, against a model written for this review. Each batch ended as it would in some order, with no 5xx and no deadlock.
- **Strangers, repeats and odd input.** The order of a move's refusals for each role, ids out of range or spelled `01`, 900,000 repeated ids, reused keys, Unicode blanks, NULs, and feeders named `NULL` or with quotes.
- **Restarts.** The server was killed, and its database connection cut, halfway through a move of 280,000 reports. Nothing moved, and after the kill a retry under the same key moved them once.
- **Size.** That move took 8 s, as its split did, and 800 reports sent meanwhile were all filed. Also 160,000 unassigned incidents (2 s), pages of the longest texts, and a storm on 2,000 feeders after 100,000 closed incidents.
- **The database's own rules,** by trying to break them in psql.

### For the owner to decide
Each of these was seen, and is as README.md or NOTES.md says, but could hurt someone. Ann, Bo and Di are on North, and Cy is on South.
1. **One moved report can draw its whole feeder's new reports after it.** Cy starts C, and then Ann and Bo start A, which Red is assigned. Bo's is moved into C. Di's first report, a `wire_down`, then joins C, since that's older and is now on North too. Red, the crew on North's own fault, doesn't see it. Should a new report prefer an incident that wasn't brought to its feeder by a move?
2. **Reports that are moved into a `repaired` incident are in no queue.** Red records `repaired` on C, and Bo's `fire` is moved there. C keeps Red, so it isn't in the unassigned list, even with `?hazards=first`, and Bo is told that he has a crew. The `fire` is in `GET /hazards`, but a plain report would show only as C's null stage. This bears on the open question in NOTES.md.
3. **A merge can then release a crew at work in favor of that one.** After 2, Blue is `repairing` A, and A is merged into C. C keeps Red, whose last word was `repaired`, and Blue loses sight of the work. Rule 8 holds only because a crew whose `repaired` was cleared counts as unfinished.
4. **A crew's notes don't follow a moved report.** Red notes Bo's gate code on A, and Bo's is moved into C. C's crew can't read the note, and nothing in C says where the report came from.
5. **Another program can mark an incident with a live hazard `repaired`, or close it for good.** It can also rewrite a report's description or customer. The database accepted each of these from psql.
6. **A very large move holds up reports on unrelated feeders.** With 30 reports waiting behind the move above, a `fire` on a third feeder took 6 s to file. Reads didn't wait.
7. **A retry doesn't get the first reply if that was over 1 MiB.** A move into an incident on 5,300 feeders with 200-character names got 200, and then 409 under the same key, saying that it was already done.

## 2027-01-07, at e3af401: one bug found

### Bug: after an early blackout, the dispatchers' queue takes seconds, and then times out
**Input.** On a new database, with Postgres 15's default settings:
1. 300,000 customers on 2,000 feeders report once each, and all of it is merged into one incident. README.md allows that size. To set this up quickly, start the server and run:
   ```sql
   insert into feeder (name) select 'F' || n from generate_series(1, 2000) n;
   insert into account (role) select 'customer' from generate_series(1, 300000);
   insert into customer select id, 'name', 'address', (id - 1) % 2000 + 1 from account;
   insert into incident (status) values ('open');
   insert into incident (status, merged_into) select 'merged', 1 from feeder where id > 1;
   insert into coverage select 1, id from feeder;
   insert into report (customer_id, feeder_id, incident_id, description)
     select id, feeder_id, 1, 'The whole street is dark.' from customer
   ```
2. Wait a minute or so for autovacuum, or run `analyze report`. A dispatcher then closes the incident.
3. Customers 1 to 2,000 each send `POST /reports`, and so start one incident on each feeder.
4. A dispatcher asks for `GET /incidents/unassigned`.

**Right answer.** 200 with the 2,000 incidents, in well under a second. It's the query that SPEC.md asks for, and rule 5 has every one of them in it. They hold just one report each, and the same rows were listed in 0.14 s after another `analyze report` by hand.

**What it did.** It gave 504 `the request took too long`, and again two minutes later. The queue has no pages, so a dispatcher can't ask for less.

| New incidents | The queue, with or without `?hazards=first` | `GET /incidents` |
|-|-|-|
| 100 | 3 s | 3 s |
| 500 | 13 to 14 s | 8 s |
| 2,000 | 504 after 30 s | 16 s |

**How far it goes.**
- It needs no psql. With 100,000 reports, and everything entered, filed and merged over HTTP, the queue of 2,000 took 10 s.
- The blackout may stay open. With 200 single reports split off it, the queue took 2.7 s.
- It takes a database with little else in it. After five earlier incidents of one report each, a queue of 200 still took 2.5 s. After three of 50 reports each, or any longer history that I tried, one of 500 took 0.05 s.

### Also tried, with no bug
- **An upgrade** from the build before hazards, with 200,000 reports. It was killed partway through its migrations, and then three copies were started at once. The old build's keys still got their first replies, and that build then refused to start.
- **Retries** after a refusal, under a new token, at the daily limit, with another customer's key, and 20 at once over two copies. Of 150 reports by one customer, sent 20 at a time, just those within the limit were filed.
- **Odd input:** 3,000 damaged `?after=` cursors, repeated or misspelled fields, half of a surrogate pair, and full pages of control characters. None got a 5xx.
- **Width.** A split, a move and a merge on 25,000 feeders each took under 3 s.

### For the owner to decide
These were seen, and are as README.md or NOTES.md says. They're in addition to the seven above.

8. **Two crews can be assigned to one incident at once, and both requests get 200.** Each reply names its own crew, and the later one wins. Nothing tells the first dispatcher that their crew was taken off. Should replacing a crew have to name the one that it replaces?
9. **A dispatcher who has been shut out can still finish a write.** A split whose body arrived 2 s after their token was replaced got 201. After 8 s it got 401.
