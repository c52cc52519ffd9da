# Notes

## Open questions
None.

## Rules that must always hold
1. Everyone who left port is counted exactly once, until a skipper and a team leader agree that they're back and no drop of theirs is open. A report that its sender has withdrawn doesn't show that they left, or that they're back.
2. Nobody is shown as confirmed on one side's word, or while reports about them conflict.
3. No trip overfills its boat, even if everyone who may be aboard, or may be at one of its stops, really is. A seat is used again only after an `UNLOAD` on the board.
4. Anyone who may be on a turbine is either collected from it before the waves are too high for that boat, or named. That's for a boat that sets off now, counting every passage and every call at port.
5. Every screen shows the same board.
6. A report or a withdrawal that was answered with OK is never lost, even in a power cut.
7. Nobody is fetched from a turbine, or named at risk there, when both sides agree that they were collected and all later reports follow on from that, away from that turbine.
8. One side's word alone never takes someone off the turbine where both sides left them.
9. Someone whom both sides left on a turbine, with times at most 90 minutes apart, is counted, and is collected from it or named there, until each side has reported them leaving it or has corrected or withdrawn the drop. That's so whatever else either side reports or withdraws.
10. On a day when both sides report every transfer truly, nobody is fetched from a turbine, or named there, once both reports of their collection have arrived. The rules below about a next report that starts elsewhere, and about 16 reports, are exceptions.
11. Nobody can withdraw another's report, and a withdrawal changes nothing for anyone whom it doesn't name.
12. Nobody is named when each boat has the seats and the time to go back for those it dropped, latest drop first.

## Other rules
- Nobody can overrule another's report, not even the coordinator. Unless its sender withdraws it, settling a conflict takes a skipper and a team leader who report the same transfer, or who each take a drop back.
- Each boat gets one round, of up to as many trips as the coordinator allows it, from 1 to 4. They're counted from now, so a boat that has just unloaded has them all again.
- Putting in takes the passage to port, 10 minutes there and the passage on. Everyone who may be aboard lands, and the next trip has every seat free. The plan counts the whole 10 minutes until both sides have reported the landing.
- A round may begin by putting in, even with more people than seats. It never ends by putting in, and never puts in with nobody who may be aboard.
- For rule 12, someone was dropped by the boat in their latest open drop on that turbine, or else in the latest report that puts them there. A skipper's report and its time come before a team leader's. Of two drops with the same time, the one that's nearer the boat comes first. A boat that's allowed several trips puts in whenever it's full.
- A boat doesn't put in just to call for someone who is named anyway. Say cy may be on t1 or t2, no boat can reach t2, and only a second trip has a seat for t1. Then cy is named at both.
- Someone who is named at one turbine is still called for at their others, but only with seats and time that can't save anyone else from being named.
- Someone in doubt takes one seat on each trip that may carry them, and is called for once at each of their turbines.
- If the waves are too high now and drop later, the plan doesn't count on the lull. Those on turbines are named until it comes.
- With no forecast, or after it runs out, the sea counts as too high.
- Travel times come from the straight line between two positions, at the boat's speed. A detour round a sandbank has to be allowed for by a lower speed.
- A pickup takes 5 minutes to come alongside and 2 for each person, and a boat is told to begin 15 minutes before it has to.
- A report about someone who isn't on the roster is refused, along with the rest of its line, so that a misspelling can't count one person twice.
- Any team leader may report on anyone.
- A report is taken even if it puts more people on a boat than it has seats. The plan then gives that boat nobody to collect until it has put in to port.
- A report or a withdrawal may be dated up to 5 minutes ahead of the server's clock, and no further.
- A report that only one side has made may not have happened, so the person may be at either end of it, until it's cleared or its sender reports something later. So if the skipper alone reports `osprey t2`, `t2 osprey` and `osprey port`, t2 isn't listed.
- A second skipper's claim of an agreed pickup, even up to 10 minutes earlier, is a reason of its own. It keeps the turbine listed, and has its `REPORT` line.
- A repeat of a report that arrives after its correction with the same time undoes the correction.
- One side's withdrawal doesn't close an open drop. It takes back that side's word, as a correction does.
- Withdrawing a correction doesn't bring back the report that it replaced, so the sender then has no report at that time.
- An agreed transfer stays agreed when one side's next report about the person, by the times given, starts where it ended. The place where it began then isn't listed, called at, named or given a seat, unless another standing report or an open drop gives a reason. It also stays agreed when a later agreed transfer clears just one side's report of it, and that reporter has said nothing more.
- If that next report starts anywhere else, or replaces the agreed one by having the same time, it may be a correction. The other side's report is then one-sided. That's so for a collection too, even on a true day when lines arrive out of order or another team leader reported the step between. Its turbine is then listed until the missing report arrives, or a later transfer is agreed.
- Repeating a drop that was closed by correcting it reopens it. One that was closed by reports of leaving stays closed. One that both sides withdrew has to be agreed afresh.
- A report has 48 hours to arrive if it's to open a drop.
- Once both sides have someone back at a place, one side's report of them leaving it again keeps that place listed, even if it's within 10 minutes of the earlier departure.
- An agreed transfer clears the reports from more than 10 minutes before it, and closer ones that lead up to it. So both sides can settle an old doubt by reporting the last transfer again, with the present time. That closes no drop, unless the transfer leaves its turbine.
- Only a reporter's latest 16 reports about a person can be matched, except to open a drop. One that was matched in time stays agreed, and goes on clearing earlier reports, however many follow. One that wasn't is one-sided, so rules 7 and 10 don't cover it.
- Any skipper's and team leader's reports of the same boat and turbine within 90 minutes open a drop, even if one of them was of an earlier visit.
- A drop is agreed only if both of its reports were in force at once. One that was corrected before the other side's arrived opens nothing.
- If two team leaders both reported a drop, each has to correct or withdraw their own report. One report of leaving that's dated after both does for both.
- A report of leaving that has the same time as a colleague's report of the drop doesn't take it back.
- An open drop's `REPORT` lines are the two that agreed, even after one of them has been corrected. One that's withdrawn isn't shown.
- A new boat is in port and in service. After that it's wherever its own skipper's latest transfer or position puts it, however old that is, and even if the transfer was withdrawn. If that was at a turbine, correcting the turbine's position corrects the boat's too.
- Someone who is aboard takes a seat until they're confirmed to have left, even if they're about to be dropped off.
- The plan names as few people as it can, then has as few `UNLOAD`s as it can, and then lets the boats begin about as late as it can. Raising a boat's trips never names more people. A boat is left idle if it would save only a small part of another's round. It's rearranged only to collect more, to save an `UNLOAD` or to gain about 5 minutes. A restart makes it afresh, so the routes may then change.
- A boat that can collect nobody makes no difference to the other boats' rounds.
- Once a boat that's allowed several trips is within 5 minutes of having to begin, a gain in time has to be about 30 minutes to rearrange the plan. It's 5 again when a boat, its trips, its service or its deadline has just changed.
- A forecast has to end in the future, and within 16 days. Any of its heights that has already ended is ignored.
- Turbines and boats can't be removed, and can't share a name with each other or with `port`.
