# Notes

## Open questions
SPEC.md leaves these open. Each says what the program does until the owner decides.

- **May one person settle a conflict?** No, not even the coordinator. It takes a skipper and a team leader who report the same transfer.
- **May a boat unload in port and go out again?** The plan doesn't count on it. Each boat gets one round, and whoever has no seat is named until one is free.
- **What if the waves are too high now, and drop later?** The plan doesn't count on the lull. Those on turbines are named until it comes.
- **What if there's no forecast, or it runs out?** An unknown sea counts as too high.
- **Where do travel times come from?** From the straight line between two positions, at the boat's speed. A detour round a sandbank has to be allowed for by a lower speed.
- **How long does a pickup take?** 5 minutes to come alongside and 2 for each person, and a boat is told to begin 15 minutes before it has to. These are guesses, which someone who runs the boats should check.

## Rules that must always hold
1. Everyone who left port is counted exactly once, until a skipper and a team leader agree that they're back.
2. Nobody is shown as confirmed on one side's word, or while reports about them conflict.
3. No pickup plan overfills a boat, even if everyone who may be aboard really is.
4. Anyone who may be on a turbine is either collected from it before the waves are too high for that boat, or named.
5. Every screen shows the same board.
6. A report that was answered with OK is never lost, even in a power cut.
