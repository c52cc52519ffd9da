# Notes

## Open questions
None.

## Rules that must always hold
1. Everyone who left port is counted exactly once, until a skipper and a team leader agree that they're back and no drop of theirs is open. A report that its sender has withdrawn doesn't show that they left, or that they're back.
2. Nobody is shown as confirmed on one side's word, or while reports about them conflict.
3. No trip overfills its boat, even if everyone who may be aboard, or may be at one of its stops, really is. A seat is used again only after an `UNLOAD` on the board.
4. Anyone who may be on a turbine is either collected from it before the waves are too high for that boat, or named. That's for a boat that sets off now, counting every passage and every call at port.
5. Every screen shows the same board.
6. A report or a withdrawal that was answered with OK is never lost, even in a power cut.
7. Nobody is fetched from a turbine, or named at risk there, when both sides agree that they were collected and all later reports follow on from that, away from that turbine. On a day when both sides report every transfer truly, that's so as soon as both reports of the collection have arrived. The exceptions are a next report that starts elsewhere, which is below, and README.md's limits of 16 reports and of skippers' clocks that differ.
8. Someone whom both sides left on a turbine, with times at most 90 minutes apart, is counted, and is collected from it or named there, until each side has reported them leaving it or has corrected or withdrawn the drop. That's so whatever else either side reports or withdraws, so one side's word alone never takes them off it.
9. Nobody can withdraw another's report, and a withdrawal changes nothing for anyone whom it doesn't name.
10. Nobody is named when each boat has the seats and the time to go back for those it dropped, latest drop first.

## Other rules
These are the ones that neither SPEC.md nor README.md gives.

### Reports
- Any team leader may report on anyone, but nobody can overrule another's report, not even the coordinator. Unless its sender withdraws it, settling a conflict takes a skipper and a team leader who report the same transfer, or who each take a drop back.
- A report or a withdrawal may be dated up to 5 minutes ahead of the server's clock, and no further.
- A report is taken even if it puts more people on a boat than it has seats. The plan then gives that boat nobody to collect until it has put in to port, which its round may begin by doing.
- A second skipper's claim of an agreed pickup, even up to 10 minutes earlier, is a reason of its own. It keeps the turbine listed, and has its `REPORT` line.
- If one side's next report after an agreed transfer starts anywhere but where that ended, the other side's report is one-sided again, even on a true day. That happens when lines arrive out of order, or another team leader reported the step between. A collection's turbine is then listed until the missing report arrives, or a later transfer is agreed.
- Once both sides have someone back at a place, one side's report of them leaving it again keeps that place listed, even if it's within 10 minutes of the earlier departure.

### Drops
- Any skipper's and team leader's matching reports open a drop, even if one was of an earlier visit, but only if both were in force at once. One that was corrected before the other side's arrived opens nothing. Repeating a drop reopens it if it was closed by corrections, but not if it was closed by reports of leaving. One that both sides withdrew has to be agreed afresh.
- If two team leaders both reported a drop, each has to correct or withdraw their own report. One report of leaving does for both if it's dated after both, and the same time isn't enough.

### The plan
- If the waves are too high now and drop later, the plan doesn't count on the lull, and those on turbines are named until it comes. With no forecast, the sea counts as too high.
- Someone in doubt takes one seat on each trip that may carry them. Someone who is aboard takes one until they're confirmed to have left, even if they're about to be dropped off.
- The plan counts the whole 10 minutes in port until both sides have reported the landing.
- Someone who is named at one turbine is still called for at their others, but a boat doesn't put in just for that. Say cy may be on t1 or t2, no boat can reach t2, and only a second trip has a seat for t1. Then cy is named at both.
- For rule 10, someone was dropped by the boat in their latest open drop on that turbine, or else in the latest report that puts them there. A skipper's report and its time come before a team leader's. Of two drops with the same time, the one that's nearer the boat comes first. A boat that's allowed several trips puts in whenever it's full.
- A boat is left idle if it would save only a small part of another's round.
- The plan is rearranged only to collect more, to save an `UNLOAD` or to gain about 5 minutes. Once a boat that's allowed several trips is within 5 minutes of having to begin, the gain has to be about 30, unless a boat, its trips, its service or its deadline has just changed. A restart makes the plan afresh, so the routes may then change.

### The site
- A new boat is in port and in service. After that it's wherever its own skipper's latest transfer or position puts it. If that was at a turbine, correcting the turbine's position corrects the boat's too.
- A forecast has to end in the future, and within 16 days. Any of its heights that has already ended is ignored.
- Turbines and boats can't be removed, and can't share a name with each other or with `port`.
