# Notes

## Open questions about the spec
None.

## Rules that must always hold
1. My report is never lost. It's in exactly one incident, even if a merge, a split or a move fails halfway or races with it.
2. My report joins an open incident on my feeder, and only starts one if there's none, however many neighbors report at once.
3. Only a dispatcher closes, merges or splits an incident, moves its reports, or assigns its crew.
4. Once an incident is closed or merged away, it never changes, and takes no new report.
5. Every open incident with no crew is in the dispatchers' queue, ranked by distinct customers. Reporting twice doesn't move me up. If a dispatcher asks for hazards first, several live hazards rank no higher than one.
6. No other customer sees my reports. A crew sees, and records progress on, only the incidents that it's assigned. No count, order or refusal gives the rest away, apart from the numbering and the cleared `repaired` below.
7. Recorded progress is never lost or rewritten.
8. A merge never releases a crew that hasn't finished in favor of one that has, even one whose `repaired` has been cleared.
9. I'm only told `repaired` if, after I filed my report, a crew recorded `repaired` on the incident that my report was in at that moment.
10. My report is never lost or refused because a crew or a dispatcher was changing its incident, except that it may time out after 30 s behind very large merges, splits, moves or clearings, and have to be sent again.
11. While my hazard is live, it's in the dispatchers' list of hazards, and my incident is neither closed nor `repaired`.
12. My hazard stays live until a dispatcher, or the crew that's then assigned, clears it by naming my report. That record never changes.
13. No other customer learns of my hazard, and only my incident's crew sees it. No customer sees who cleared a hazard, when, or their note.
14. A move takes all of the reports that I named, or none, and never any other.
15. A move starts and ends no incident, and changes no incident's crew.
16. The queue stays quick, however large another incident is or was, within README.md's limit, and with nobody tending the database.
17. Moving or splitting off my neighbors' reports never changes which incident my first report joins, so long as that incident still has a report from my feeder.
18. An assignment with `if_unassigned` never takes another crew off, however many dispatchers act at once.

## Other rules
- The administrator is trusted with everyone's tokens, but their own can't handle outages.
- An account's role, and a customer's feeder, can't be changed. Nothing can be deleted. To shut someone out, issue a new token and don't give it to them. A request that they've already begun may still finish.
- A crew is one account, with one token. It may be assigned several incidents at once, and an incident has at most one crew.
- Stages may be recorded in any order, since a repair can fail. Assigning another crew, or none, clears the stage and keeps the history.
- A dispatcher may close an incident with no recorded repair.
- Writes that meet end as if one had come wholly before the other, and neither fails just because they met. So a report that arrives just before a close is closed with the rest, and one that arrives during a split or a move may stay in the original incident. Reports, progress and clearings are dated after any such wait.
- Only a report that's actually filed clears `repaired`, so a refusal or a retry doesn't. Splitting off or moving away that report doesn't bring it back.
- A merge moves the progress history along with the reports. A crew's notes don't follow a report that's split off or moved, and nothing says where a moved report came from.
- An incident that's merged away keeps its crew and stage. That crew can still see it, and where it went, and gets 409 if it records progress there. A crew that a merge replaces on the incident that's left loses sight of it.
- A report or an incident that the caller may not see gets 404, as if it didn't exist. A route that isn't for the caller's role gets 403.
- Ids count up, and so show how busy the service is: how many reports, incidents and progress entries there have been. A customer can also tell that their incident was started by someone else.
- A customer who sees `repaired` turn to null may guess that someone has reported since, or that an unrepaired report was brought in, but learns nothing of who, where or what they said.
- A customer may file 100 reports in any 24 hours, and then gets 429, even for a report with a hazard.
- A name or an address has up to 200 characters and can't be blank, and feeders' names are unique as spelled, so `North` and `north` differ. A description or a note has up to 2,000, and can't be null or hold a NUL. A body has up to 64 KiB, or 2 MB for a split, a move or a clearing.
- An empty `?hazards=` gets 400, like any value but `first`.
- `/healthz` answers 200 even while the database is down.
- What a build stored before a rule existed may not follow it. Its incidents count as having come onto their feeders oldest first, and before any later one. Its null stage counts as unfinished, even if that was a cleared `repaired`, and rule 9 may not hold of its `repaired`. A retry of its reply may lack `hazard_status` or `live_hazards`.
