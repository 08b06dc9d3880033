# Notes

## Open questions about the spec
- **May incidents on different feeders be merged?** Taken as yes, since one fault upstream can darken several feeders. An incident is *on* every feeder that one of its reports comes from.
- **Who enters feeders and people?** The spec doesn't say. An administrator does, whose own token can't handle outages. But they can issue a dispatcher's token and use it, and a close is then recorded in that dispatcher's name. Preventing that would take a separate way to sign in.
- **Must a repair be recorded before an incident is closed?** Taken as no, since a false alarm has to be closed too. A report that arrives just before the close is closed with the rest, even if the dispatcher hasn't seen it.
- **May people learn how busy the service is?** Taken as yes. Reports, incidents and progress are numbered in order, so someone who adds two can tell how many were added in between, though not by whom, where or what they say. A customer can also tell that their incident was started by someone else. Hiding the counts would take random ids, which changes the API.
- **Should someone who's still in the dark be told `repaired`?** For now they are, if their report joins a repaired incident that's still open, or a merge puts it in one. That incident has a crew, so it isn't in the dispatchers' queue either, and the dispatcher has to look at the latest reports before closing. The alternative is for a new report or a merge to clear that stage.
- **How large can an incident get?** Taken as up to a few hundred thousand reports. While a merge or a split runs, each report that waits for it holds a database connection. Once 14 do (`SQL_POOL` less two), all of that server's writes wait, even on other feeders. A merge that moves about a million reports gets 503 after 30 s and changes nothing, so merge the smaller incident into the larger. Going further would take a merge that doesn't rewrite each report.

## Rules that must always hold
1. My report is never lost. It's in exactly one incident, even if a merge or a split fails halfway or races with it.
2. My report joins an open incident on my feeder, and only starts one if there's none, however many neighbors report at once.
3. Only a dispatcher closes, merges or splits an incident, or assigns its crew.
4. Once an incident is closed or merged away, it never changes, and takes no new report.
5. Every open incident with no crew is in the dispatchers' queue, ranked by distinct customers. Reporting twice doesn't move me up.
6. No other customer sees my reports. A crew sees, and records progress on, only the incidents that it's assigned. No count, order or refusal gives the rest away, apart from the numbering above.
7. Recorded progress is never lost or rewritten.

## Other rules
- A crew is one account, with one token. It may be assigned several incidents at once, and an incident has at most one crew.
- An account's role, and a customer's feeder, can't be changed. Nothing can be deleted. To shut someone out, issue a new token and don't give it to them. A request that they've already begun may still finish.
- Stages may be recorded in any order, since a repair can fail. Assigning another crew, or none, clears the stage and keeps the history.
- A merge moves the progress history along with the reports. A split leaves it behind.
- If both incidents in a merge have a crew, the source's is released. It can still see the merged incident, which says where it went, and gets 409 if it records progress there.
- A report that arrives during a split, and so isn't named in it, may stay in the original incident.
- A report or an incident that the caller may not see gets 404, as if it didn't exist. A route that isn't for the caller's role gets 403.
- A customer may file 100 reports in any 24 hours, and then gets 429.
- A name or an address has up to 200 characters and can't be blank, and feeders' names are unique as spelled, so `North` and `north` differ. A description or a note has up to 2,000. A body has up to 64 KiB, or 2 MB for a split.
- `/healthz` says that the server is up, and answers 200 even while the database is down.
