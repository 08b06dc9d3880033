# Notes

## Open questions about the spec
- **May incidents on different feeders be merged?** Taken as yes, since one fault upstream can darken several feeders. An incident is *on* every feeder that one of its reports comes from.
- **Who enters feeders and people?** The spec doesn't say. An administrator does, and has no part in handling outages.
- **Must a repair be recorded before an incident is closed?** Taken as no, since a false alarm has to be closed too. A report that arrives just before the close is closed with the rest, even if the dispatcher hasn't seen it.

## Rules that must always hold
1. My report is never lost. It's in exactly one incident, even if a merge or a split fails halfway or races with it.
2. My report joins an open incident on my feeder, and only starts one if there's none, however many neighbors report at once.
3. Only a dispatcher closes, merges or splits an incident, or assigns its crew.
4. Once an incident is closed or merged away, it never changes, and takes no new report.
5. Every open incident with no crew is in the dispatchers' queue, ranked by distinct customers. Reporting twice doesn't move me up.
6. No other customer sees my reports. A crew sees, and records progress on, only the incidents that it's assigned.
