# Reviews

## 2027-01-07, of aaf9b7e
All of this was seen on the built server. In the cases it's 12:00, times are shortened, and "both" means the boat's skipper and the team leader kim, giving the same time.

### Bugs, worst first

**1. When time is short, people are named and left out of every round, though each boat could simply collect its own teams.**
- Input: for each i from 0 to 3, `BOAT b{i} 12 20 1.5`. Then for each j from 0 to 3, `TURBINE w{i}-{j}` at east 20000 + 1000j and north 1000i, and three technicians `p{i}-{j}-0` to `p{i}-{j}-2`, whom both report `b{i} w{i}-{j}` at 08:00 + 15j minutes. So each boat is empty, at the end of its own row. Last, `FORECAST 1 12:50` and `SHOW`.
- Right: no `AT-RISK`. Going back along its row takes each boat 49 minutes, and the server finds that round when it's given any one boat and its row alone. README.md says that `AT-RISK` is for someone "whom no boat has the seat or the time to collect", and NOTES.md that the plan names as few as it can.
- Seen: 3 of the 48 are `AT-RISK` and in no `STOP`, while the boats are sent across each other's rows. With 20 boats and rows, 52 of the 240 are named, and 48 on the next board. With `FORECAST 1 13:00`, which leaves 11 minutes to spare, 10 are. It also happens when a long forecast is cut short, and with the turbines scattered.
- README.md does say that the search isn't exhaustive. But this is the plainest plan there is, on the day that the server is for, and crews who follow the board would leave those people behind.

**2. A boat that can't reach anyone makes one boat do all the others' work, and begin nearly two hours early.**
- Input: for each i from 0 to 3, `BOAT b{i} 24 20 1.5`. Then for each j from 0 to 2, `TURBINE w{i}{j}` at east 100000 + 1000j and north 4000i, and two technicians whom both report `b{i} w{i}{j}` at 08:00 + 10j minutes. After `FORECAST 1 15:00 2 17:00`, each boat collects its own six and begins at 14:14. Now send `BOAT auk 24 10 2.5`. It's in port, over five hours away, so it can collect nobody by 17:00.
- Right: the same four rounds. NOTES.md has the boats begin about as late as they can, and leaves one idle only if it would save a small part of another's round.
- Seen: one boat gets all 12 stops and has to begin at 12:24. The other three and auk have `begin none`. It's the same after a restart, and `SERVICE auk out` brings back 14:14.

**3. A report can't be withdrawn or corrected by the time that the board shows for it, if it was sent with a fraction of a second.** RFC 3339 allows those, and many clients write them by default.
- Input: osprey sends `TRANSFER 07:00:00.750Z port osprey bob`. The board has `REPORT bob skipper osprey 07:00:00Z port osprey`. Osprey sends `WITHDRAW 07:00:00Z bob`.
- Right: the time on a `REPORT` line withdraws that report. It's the only place where the server gives the time, and `none` is meant to say that it holds no such report.
- Seen: `OK bob=none`, and bob keeps his line and his seat. Only `07:00:00.750Z` works. Likewise, if both report `osprey t1` for ann at `08:00:00.750Z`, and both correct it to `osprey t2` at the `08:00:00Z` that a board would show, each gets `outdated`. Ann is then `unconfirmed t1 t2`, with a `STOP` at each.

### Gaps for the owner to decide
README.md or NOTES.md allows for each of these. The first five can leave someone on a turbine with no warning.

1. **A drop that isn't agreed is lost to a reused list.** Osprey reports `osprey t1` for ann at 08:00, and kim reports it at 08:11. Nobody collects her, and both report `osprey port` at 11:00. The count is 0, though both sides left her on t1. If only osprey reported the drop, its own `osprey port` is enough to take away t1 and its `STOP`.
2. **A withdrawn transfer still places the boat, and that can take away an `AT-RISK`.** Ann is confirmed on t1, 30 minutes from port. Osprey is out of service, tern is in port, and the forecast ends at 12:25, so she's named. Tern reports `t1 tern` for her by mistake and withdraws it. She's no longer named, and tern is told to begin at 12:03, as if it were at t1. The ticket asks for this, so skippers need telling to send a `POSITION` after a withdrawal.
3. **Correcting an agreed transfer doesn't bring back what it cleared.** Osprey alone reports `osprey t1` for ann at 08:00. Tern and kim report `tern port` for her at 11:00, and tern corrects that to `port tern`. She's `unconfirmed port tern`, and t1 isn't listed.
4. **Withdrawing a correction takes the first report too.** Osprey alone reports `port osprey` for ann at 07:00, and then `osprey t1` with the same time by mistake. After `WITHDRAW 07:00 ann` she's out of the count.
5. **A withdrawn report still starts the 48 hours.** Three days ago both reported ann's drop on t1, her collection and her landing. If both now withdraw the collection, t1 is listed again. But if osprey first reports her today by mistake and withdraws that, she stays ashore.
6. **A short visit looks unfinished if the skippers' clocks differ.** Kim has `osprey t1` at 08:00 and `t1 tern` at 08:05. Osprey's clock is 6 minutes fast, so it has the drop at 08:06, and tern has the collection at 08:05. Even after both report the landing, ann is `unconfirmed port t1` and has a `STOP`. Rule 10 doesn't list this among its exceptions.
7. **NOTES.md's two open questions** behave as it says. For the second, after an upgrade kim's `WITHDRAW` gets `none` while kim's `REPORT` line stays, and bob keeps his seat.

### What else was tried
- 4,000 drawn runs, of true days and of jumbled reports, corrections, repeats and withdrawals, against a separate model. Some came after nine days of history, and each had a kill and a restart halfway. Gaps 3 and 6 came from these. In three runs an extra place was listed after a correction, which errs on the safe side.
- Two callers withdrawing 1,500 names at once, and a kill while they did. Every `OK` was kept. Data from the build before `WITHDRAW` opened and gave the expected board.
- Odd times, numbers and names, a line cut off by a closed connection, and half a line from a watcher. Nothing panicked or was half done.
- The journal cut to half its length. The store logs that it removed a torn line, and the server starts without the later changes. Screens get no sign of that but the lower number on `BOARD`.
- Thirteen large sites, of up to 2,000 people. Most boards took under 0.7 s. With everyone in doubt among six turbines and boats of 200 seats they took up to 1.9 s, where README.md says about half a second at most.

## 2027-01-07, of e25d7a0
This looked where the review above didn't: at the plan while crews follow it, several trips, watchers, and the data folder. The code is the same, so that review's bugs are still open. All of this was seen on the built server, and the cases are written as above. Boats are `12 20 1.5`, and t1 is at `18520 0`, unless a case says otherwise.

### Bugs, worst first

**1. Someone who is confirmed on a turbine is left there, so that their seat can go to someone who is named anyway.**
- Input: `TURBINE t1 19000 0`, `TURBINE t2 20000 0`, `TURBINE t9 20000 60000`, and the boats osprey and tern. At 08:00 both report `osprey t2` for b1 to b12. For a1, a2 and a3, tern reports `tern t1` at 08:00, and kim reports `tern t9`. Then `SERVICE tern out`, and the first forecast, `FORECAST 1 13:30`, which puts t9 out of reach.
- Right: `STOP osprey t2` with all twelve, and only a1 to a3 named. NOTES.md says that the plan names as few people as it can. The server gives just that plan if it has had `FORECAST 1 18:00` first, with tern in service.
- Seen: four are named, `AT-RISK b4 t2` among them. Osprey, which is at t2, is told to take eleven, leave b4 and go to t1 for a1, who is still `AT-RISK a1 t9`. It was the same eight minutes later, and a restart turns the right plan into this one.
- Of 90 such cases, with various sizes of boat and team, 28 still left someone behind after six boards, down to one boat of 6 seats and twelve people. README.md does say that the search isn't exhaustive, but this takes one boat and one exchange of seats.

**2. A boat that's exactly on time gets false `AT-RISK`s while a large team boards, and its next stop leaves the board.** This was run in real time.
- Input: t2 is at `18520 1000`. Both have reported b1 to b3 dropped on t2, and then a1 to a8 on t1. After `FORECAST 1 12:49`, the board has `begin now`, t1 and then t2. Osprey begins at once, and sends its `POSITION` at t1 every minute. It takes the plan's own 5 minutes and 2 for each person, and at 12:21 both report the eight aboard in one line.
- Right: nobody is named, since the last person will be aboard at 12:34, with the whole 15 minutes to spare. README.md says that `AT-RISK` is for someone whom no boat has the seat or the time to collect, and that "the plan stays as it was while crews follow it".
- Seen: b1 is `AT-RISK` at 12:16. By 12:20 all three are, and there's no `STOP` at t2, just as the skipper has to decide where to go next. It comes back once the reports arrive. With one team of twelve and `FORECAST 1 12:44`, eight of them are named by the time that the last steps aboard.

### Gaps for the owner to decide
README.md or NOTES.md allows for each of these. With 2 to 5, the board gives no warning.

1. **While one side's report is late, the boat is sent back for people who are aboard, in place of people who are certainly waiting.** Three are confirmed on t1, and two on t2 at `18520 6000`. The forecast ends at 12:26. Osprey reports collecting the three at 11:50, and is now at t2, but kim's report hasn't come. The only `STOP` is back at t1, and the two at t2 are `AT-RISK`. Kim's report puts it right.
2. **NOTES.md's way to settle an old doubt moves the boat, and can take away a true `AT-RISK`.** Ann is on t1, osprey's `POSITION` a minute ago was in port, and the forecast ends at 12:25, so she's named. Both report `osprey t1` again with the present time, as NOTES.md suggests. She's no longer named, and osprey is told to begin at 12:03, as if it were at t1.
3. **A reused list takes someone off another boat, out of the count and out of their seat.** Both report `port osprey` for ann at 07:00. At 11:00 tern and kim include her in `tern port`, though she was never on tern. The reply is `ann=confirmed`, and she has no line. Osprey, with 2 seats and ann aboard, has `seats 0/2` and is sent for two more.
4. **The plan trusts a boat that nobody has heard from.** With osprey out of service, ann is named on t1. A misspelt `BOAT ospery 12 20 1.5` has no skipper, but it gets her `STOP` and her name goes. So does a boat whose last `POSITION`, at t1, is 50 hours old. Only `seen` shows either.
5. **The working day has no end.** Osprey has dropped ann on t1, and the waves are 1 until 15:00 and then 2.4 for three days. Osprey is to begin at 14:38. After `BOAT auk 12 20 2.5`, osprey has `begin none`, and auk is to fetch her in three days.
6. **A watcher on a slow link falls further and further behind.** With 240 people a board is 17 KB, and 20 boats that each send a `POSITION` every minute make one every 3 seconds. A skipper who read 2,400 bytes a second was sent old boards in turn, and not the latest. After 400 seconds they were 112 seconds old, and a `TRANSFER` that was saved within 4 seconds had taken 114 to get its `OK`. At 8,000 bytes a second it kept up. This was on loopback, whose buffers may be larger than a real link's.

### What else was tried
- 3,000 boards from 300 drawn sites, with up to 15 boats, up to four trips and people in doubt, each checked by a separate program. No trip was overfilled or late, every `begin`, `leave` and `UNLOAD` was right, and nobody was missing from the plan. More trips, seats or time never named more people. A restart did on 53 sites, once two people where there had been none. On two large sites a trip stopped twice at one turbine.
- 160 ordinary mornings, entered a drop at a time. Nobody was named, and the first boat began at most 12 minutes earlier than if each had collected its own teams.
- A year of true days for 120 people, with restarts. Speed, memory and the data's size stayed level.
- 100 watchers, 20 skippers at once and 500 silent strangers, with a SIGTERM while busy. The watchers' boards matched, every `OK` was kept, and strangers got nothing.
- A disk that refused writes and then recovered. The reply was `ERR send-again`, and no `OK` was lost. A second server on the same folder was refused, also through a link.
- The data folder removed, moved or replaced while in use. Changes then got `ERR send-again`, though after a move one more got `OK` first. With its files overwritten in place, changes went on getting `OK`, and the next start refused the data as damaged.
