# Who Is On Which Turbine

Boats drop technicians at offshore wind turbines in the morning, and must have them all aboard again before the waves grow too high. This TCP server keeps track of where each technician is, and shows when each boat must begin collecting them.

There are two **sides**, the skippers and the team leaders, and each reports every transfer on or off a boat. A coordinator on shore enters the site and the forecast. Every screen then gets the same **board**. It has the head count, the transfers that aren't confirmed, a pickup **round** for each boat, and the names of those whom no round can collect in time. Read [Limits](#limits) before you rely on it.

## A first run
Paste these into bash, in the project's folder. First build the server and start it. Each role gets its `name:token` pairs, and a skipper's name is that of the boat. The server warns that these tokens are short and that it has no data or backup yet, which doesn't matter for a trial.

```sh
stet build
export COORDINATORS=shore:shore-token SKIPPERS=osprey:osprey-token LEADERS=kim:kim-token
tmp/main --listen 127.0.0.1:7400 --data "$(mktemp -d)" &
sleep 1
```

Any TCP client will do. Here `send` connects, signs in with `HELLO`, sends one request and prints both replies. `at` gives the time that many minutes from when you began.

```sh
send() {
  exec 3<> /dev/tcp/127.0.0.1/7400
  printf 'HELLO %s\n%s\n' "$1" "$2" >&3
  read -r line <&3 && echo "$line"
  while read -r line <&3; do
    echo "$line"
    case $line in OK* | ERR* | END) break ;; esac
  done
}
began=$(($(date +%s) / 60 * 60))
at() { TZ=UTC printf '%(%FT%TZ)T' $((began + 60 * $1)); }
```

The coordinator enters two technicians, a turbine and a boat. Osprey has 12 seats, makes 20 knots, and can take people off in waves of up to 1.5 m. The waves will pass that in four hours. Each request gets `OK coordinator` for signing in, and then `OK`.

```sh
send shore-token 'TECH ann bob'
send shore-token 'TURBINE t1 18520 0'
send shore-token 'BOAT osprey 12 20 1.5'
send shore-token "FORECAST 0.9 $(at 240) 1.8 $(at 600)"
```

An hour ago, osprey dropped ann and bob on t1. Its skipper reports that, and so does kim, their team leader. Then the coordinator asks for the board.

```sh
send osprey-token "TRANSFER $(at -60) osprey t1 ann bob"
send kim-token "TRANSFER $(at -60) osprey t1 ann bob"
send shore-token SHOW
```

This is what they get if you began at 12:00 UTC:

```text
OK skipper osprey
OK ann=unconfirmed bob=unconfirmed
OK leader kim
OK ann=confirmed bob=confirmed
OK coordinator
BOARD 2027-01-07T12:00:01Z 6
COUNT 2 aboard 0 on-turbines 2 unconfirmed 0
WAVES 0.90
BOAT osprey begin 2027-01-07T15:36:00Z deadline 2027-01-07T16:00:00Z seats 0/12 seen 2027-01-07T11:00:00Z
STOP osprey t1 ann bob
PERSON ann confirmed t1
PERSON bob confirmed t1
END
```

So osprey, which is still at t1, must **begin at 15:36**. That allows 5 minutes to come alongside, 2 for each person and 15 to spare.

Now the skipper alone reports collecting ann, and the waves come early.

```sh
send osprey-token "TRANSFER $(at 0) t1 osprey ann"
send shore-token "FORECAST 1.8 $(at 600)"
send shore-token SHOW
```

```text
OK skipper osprey
OK ann=unconfirmed
OK coordinator
OK
OK coordinator
BOARD 2027-01-07T12:00:02Z 8
COUNT 2 aboard 0 on-turbines 1 unconfirmed 1
AT-RISK ann t1
AT-RISK bob t1
WAVES 1.80
BOAT osprey begin none deadline 2027-01-07T12:00:02Z seats 1/12 seen 2027-01-07T12:00:00Z
PERSON ann unconfirmed osprey t1
REPORT ann leader kim 2027-01-07T11:00:00Z osprey t1
REPORT ann skipper osprey 2027-01-07T12:00:00Z t1 osprey
PERSON bob confirmed t1
END
```

Ann may be aboard or still on t1 until a team leader reports her collection too, so she keeps a seat and is named along with bob. Stop the server with `kill $!`. For a longer day, with a conflict and a breakdown, run `./demo.sh tmp/main`.

## Running it for real
Give everyone a random token, with commas between a role's pairs, and keep the data in a folder that lasts. SCREENS is optional, and is for clients that only read the board.

    token() { openssl rand -hex 16; }
    export COORDINATORS="shore:$(token)" LEADERS="kim:$(token)" SCREENS="wall:$(token)"
    export SKIPPERS="osprey:$(token),tern:$(token)"
    tmp/main --listen 127.0.0.1:7400 --data data

Connections aren't encrypted, so keep them on a private network or in a tunnel. If an earlier build wrote your data, read [Older data](#older-data) first.

## The protocol
A request is a line of words. Times are RFC 3339, positions are whole metres east and north of the port, and wave heights are in metres. A name is up to 32 of a-z, 0-9 and -, in either case.

| Who | Request | Meaning |
|-|-|-|
| everyone | `HELLO token` | This has to come first. |
| everyone | `SHOW` | Sends the board, with every change so far. |
| everyone | `WATCH` | Sends the board from now on, after changes and every 10 seconds. Other requests still work. |
| skipper, leader | `TRANSFER time from to name...` | These people stepped between a boat and a turbine, or a boat and `port`. Skippers report only for their own boat. |
| skipper, leader | `WITHDRAW time name...` | Strikes out the sender's own report about each of these people that has exactly that time. |
| skipper | `POSITION time east north` | Where the boat is. Send it every minute or so while under way. |
| coordinator | `FORECAST height until [height until]...` | Replaces the forecast. Each height holds until its time, from now or from the time before. |
| coordinator | `TECH name...`, `REMOVE name` | Adds to the roster, or removes someone who is ashore. |
| coordinator | `TURBINE name east north` | Adds or corrects a turbine. |
| coordinator | `BOAT name seats knots max-wave` | Adds or corrects a boat. |
| coordinator | `SERVICE boat in`, `SERVICE boat out` | Says whether the plan may use the boat. |
| coordinator | `TRIPS boat n` | Allows the boat's round from 1 to 4 trips, counted from now. It has 1 until then, and `BOAT` and `SERVICE` leave the number alone. |

A change is answered with `OK` once it's on disk, or with `ERR` and a reason. After `ERR send-again` or no reply it may or may not have been saved, and it's safe to send again, as long as that's before any correction or withdrawal of it. Any other `ERR` means that nothing changed. So a report that names anyone who isn't on the roster is refused for everyone on its line, and a misspelling can't count one person twice. A bad token, an unknown command or a line of over 8 KB closes the connection.

A transfer is **agreed** when a skipper and a team leader give the same from and to, with times at most 10 minutes apart. It's **confirmed** if also no other report contradicts them, and no drop is [open](#open-drops) elsewhere. An agreed transfer clears the reports from more than 10 minutes before it, and closer ones that lead up to it. So both sides can settle an old doubt by reporting the last transfer again with the present time, and the skipper then sends a `POSITION`.

Reports may arrive late, twice or in any order. To correct one, send the right one with the same time or, unless it opened a drop, a later one. Of two with the same sender and time, the last to arrive holds. The reply is like `OK ann=confirmed bob=unconfirmed cy=outdated`, where `outdated` means that later reports have overtaken this one, so check its time.

### Withdrawing a report
Correct a report if it had the wrong places. If it had the wrong person or the wrong time, or the other side had agreed with it, withdraw it, and then send the right one if there is one. The board goes by the other reports about that person, as if this one had never come, and someone who was in no other is ashore again. The boat's position and its `seen` stay as they are.

The reply is like `OK ann=withdrawn bob=none cy=too-old`. `none` means that the server holds no such report from that sender, and `too-old` that it holds one that has to stay. Either way nothing changed for that person, so it's safe to send twice. The line is refused as a `TRANSFER` is for a bad or future time, a bad name or someone who isn't on the roster. A report that arrives after its withdrawal counts like any other, even if it's only a repeat.

[Limits](#limits) has some traps in withdrawing, and these rules apply too:

- **An agreed drop takes both sides.** One side's withdrawal removes its `REPORT` line, but the drop stays open until the other side takes it back too.
- **The last 64 reports to arrive about a person** are kept in full, which is eight ordinary days. A run of repeats counts as two at most. An older report can be withdrawn while the server still has it, as it does any with a `REPORT` line. But that may not bring back the reports that it had overtaken.
- **Some of those older reports have to stay,** and get `too-old`, since without them someone who is offshore could look ashore. If two from opposite sides are within 10 minutes of each other, withdrawing one may fix the other in place. And if one sender has 16 of them, the first stays. Correct such a report instead, or have both sides report a later transfer.

### Open drops
When a skipper and a team leader report the same transfer from a boat to a turbine, at most **90 minutes** apart, they agree on that drop, and it's **open** until each side has taken it back. That covers a clock left on summer time, though confirming the drop still takes times at most 10 minutes apart. Later transfers don't close it, even if they're agreed, since a list of names that's reused by mistake looks just the same. A side takes it back in any of three ways:

- **Report the person leaving that turbine,** dated after that side's report of the drop. Any skipper or any team leader may. The two sides needn't name the same boat, or be within 10 minutes of each other.
- **Correct the drop,** by having its sender report something different with exactly the same time. A later time won't do.
- **Withdraw the drop,** which also only its sender can do.

Such a report counts even if its reply is `outdated`, and stops counting if it's replaced or withdrawn. While a drop is open, its turbine is listed, and the person is called for there or named. They can't be confirmed anywhere else or removed, and the drop keeps no seat on its boat.

### Late reports
- A report has up to **48 hours** to arrive. One that comes after a report about the same person that's dated 48 hours later still closes an open drop, but may not open or reopen one. An open drop is never forgotten.
- To agree on any other transfer, the second report has to arrive before the first one's sender has made 16 later ones about that person. If it does, the transfer stays agreed however many follow. If it doesn't, each report counts as one-sided.

## The board
The first run above shows two boards. A board ends with `END`, and these are its other lines.

- `BOARD` has the time and the number of changes so far. A screen should raise an alarm if that time is more than half a minute old.
- `COUNT` has everyone who has left port and isn't confirmed to be back. It divides them into those confirmed aboard, those confirmed on turbines and the unconfirmed.
- `AT-RISK` names someone whom no boat has the seat or the time to collect, even by setting off now.
- `WAVES` has the height that's forecast for now, or `unknown`.
- `BOAT` says when to begin, which is a time, `now` or `none`. Then come when the waves get too high for it, how many seats may be taken already, and when its position was last reported. It ends with `trips n` if it's allowed more than one. Its `STOP`s and `UNLOAD`s follow in order, and each `STOP` has a turbine and the people to collect there.
- `PERSON` lists each place where that person may be. That's both ends of a transfer that only one side has reported, but only the far end of one that both agreed on, even after one of them reports the next step from there. The turbine of each open drop is listed too. Someone who is unconfirmed keeps a seat on each such boat, is called for at each such turbine, and has `REPORT`s that show who said what. Those include an open drop's two reports, if nothing else lists its turbine. They're shown even after a correction, but not after a withdrawal.
- A `REPORT`'s time withdraws or corrects that report. It has any fraction of a second that was sent, down to a microsecond, as in `07:00:00.750Z`. Other lines give whole seconds.

### How a round is timed
A boat sails in a straight line at its speed, so allow for a detour by entering a lower speed. It takes 5 minutes to come alongside a turbine, and 2 for each person. It's told to begin 15 minutes before it has to.

### Several trips
A boat that's allowed several trips may put in to port and go out again. They're counted from now, so a boat that has just unloaded has them all again. If osprey had only two seats for four people on t1, its lines after `TRIPS osprey 2` would be like these:

    BOAT osprey begin 2027-01-07T16:17:00Z deadline 2027-01-07T18:00:00Z seats 0/2 seen 2027-01-07T08:00:00Z trips 2
    STOP osprey t1 ann bob
    UNLOAD osprey leave 2027-01-07T17:06:00Z ann bob
    STOP osprey t1 cy dee

`UNLOAD` names everyone who may be aboard by then, and says when to leave port again, which is a time or `now`. It takes 10 minutes, and frees every seat. `begin` allows for the whole round, and `leave` for the rest of it, each with the same 15 minutes to spare. An `UNLOAD` is only a plan, so it stays on the board, and those people stay counted and keep their seats, until both sides report the landing.

The plan names as few people as it can, then has as few `UNLOAD`s as it can, and then lets the boats begin about as late as it can.

## Limits

### These can leave someone on a turbine, or out of the count, with no warning
- **A reused list takes someone out of the count.** If ann is aboard osprey, and both sides include her by mistake when tern lands, she's confirmed ashore and osprey's seat is given to someone else. The same happens to someone on a turbine if only one side reported the drop, or the two times are over 90 minutes apart, since that drop isn't open. Make each landing list from the people who step off, and get both sides to report every drop. If a list was wrong, both sides withdraw that name.
- **The plan trusts a boat that nobody has heard from.** A boat that was entered under a misspelt name gets `STOP`s, though it has no skipper. So does one whose last position is days old. Those people aren't named, and only `seen` shows it. The coordinator should check `seen` on each boat that has a `STOP`, and give `SERVICE boat out` for any that can't be reached.
- **The working day has no end.** If one boat can stand the waves for three more days, the plan may leave people until then and tell the other boats not to begin. End the forecast at the time when everyone must be aboard, since the sea counts as too high after that.
- **A withdrawn transfer still places the boat.** If a skipper in port reports a collection from t1 by mistake and withdraws it, the plan still has the boat at t1. It's told to begin too late, and a true `AT-RISK` may go. Skippers should send a `POSITION` after every withdrawal.
- **Settling an old doubt moves the boat too.** If both sides report an earlier drop again with the present time, the plan has the boat at that turbine now, with the same result. The skipper should send a `POSITION` straight afterwards, dated no earlier than that report.
- **Correcting an agreed transfer doesn't bring back what it cleared.** Say only the skipper reported ann's drop on t1, both sides then land her by mistake, and one of them corrects that. She's counted again, but t1 isn't listed and no boat calls there. Withdraw an agreed report that was wrong, even if it has been corrected already, and then send the right one.
- **Withdrawing a correction takes the first report too.** If that was the only report about the person, they leave the count. To undo a correction, send the first report again, and don't withdraw anything.
- **After 48 hours, withdrawing a collection may not reopen its drop.** That's so once there has been a report about the same person that's dated 48 hours later, even one that was then withdrawn. Check the person's line after such a withdrawal. If the turbine isn't listed, both sides report the drop again with the present time, and the skipper then sends a `POSITION`.

### These give a false alarm, a wasted call or a late board
- **While one side's report of a collection is late, the boat may be sent back for people who are aboard.** If time is short, that can be in place of people who are certainly waiting, who are then named. The `REPORT` lines show who has yet to report, so ask them to. Their report puts it right.
- **A boat that's on time can get false `AT-RISK`s while a large team boards,** and its next `STOP` can leave the board. That's because the plan allows the whole time for boarding until it's reported. Both sides should report those who are aboard partway through, which puts it right.
- **A short visit looks unfinished if the skippers' clocks differ.** If one skipper dates the drop later than another dates the collection, the drop stays open, and the person is called for even after they've landed. Keep the clocks right. To close the drop, a skipper reports the collection again, with a time just after the drop's.
- **A watcher on a slow link falls further and further behind,** because it's sent old boards in turn, and its own replies wait behind them. With 240 people and 20 boats, a link of 2,400 bytes a second was nearly two minutes behind after seven, and one of 8,000 kept up. Check the time on `BOARD`. On a slow link, use `SHOW` in place of `WATCH`.

### Size and speed
A site can have 2,000 technicians, 1,000 turbines and 100 boats of up to 200 seats. At that size, with everyone in doubt between two turbines, a change reaches the board in about half a second, even with four trips for every boat and too few seats. More doubt takes longer. With 2,000 people, each in doubt among six turbines, and 100 boats of 200 seats, one change took 1.4 s. A withdrawal for 240 people with 64 reports each takes about 0.1 s.

## What's proved
`stet prove` checks that these hold for every input. The proofs begin at a request that has been read, from a caller who has signed in, and end at the board's text. They take the store's word for what it saves.

Below, a report **stands** while the board still goes by it, and a place is **listed** if it's on the person's `PERSON` line. A transfer is agreed if its two reports are at most 10 minutes apart, or 90 for opening a drop.

**Reports** (src/trail.stet, src/trail_proofs/rules.stet)
- Someone with reports is confirmed just when all those that stand are of one agreed transfer, and no drop is open anywhere else.
- A report stands until its sender replaces it or reports something later, or an agreed transfer clears it, and no longer. That transfer has to be over 10 minutes later, or else be later and start where the report ended. What it cleared may stay cleared if it's then corrected.
- Once someone is confirmed at a place, nothing that one side alone reports or withdraws can take that place off their line, whatever was reported or withdrawn before.
- The place where a standing report ends is always listed. So is its start, unless the other side reported the same transfer and has cast no doubt on it since. Replacing that report casts doubt, and so does a next report that starts somewhere else, or an agreed return to the start.
- No other place is listed for someone who is unconfirmed, except for an open drop. Nor does a report list its start once the other side has reported the same transfer, and then either nothing or the next step from it, unless both have had the person back there since.

These go by the reports that the server still keeps. That it keeps enough of them is only tested, and that saved data was written by this program is taken for granted.

**Open drops** (src/trail_drops.stet, src/trail_proofs/rules.stet)
- Once both sides agree on a drop, its turbine is listed and the person isn't ashore until each side has taken it back. That holds whatever else is reported or withdrawn, in any order, as long as no report or withdrawal about them has ever been 48 hours late, or looked it because of a wrong date.
- However late they are, a drop is open only if both sides agreed on it and one of them hasn't taken it back. It adds its turbine to the places listed, and nothing else.
- Once a drop is open, its turbine is listed until each side takes it back, however late any report or withdrawal is.

Only the third of these covers everyone in [older data](#older-data).

**Withdrawals** (src/commands.stet, src/state.stet, src/trail_withdrawal.stet, src/trail_history.stet)
- A withdrawal is made in its caller's own name, for the time that they sent, and is tried for everyone on its line. It changes nothing that's saved about anyone else, or about any boat. For someone whose withdrawal is turned down, nothing changes at all.
- A withdrawal is turned down as having no such report just when the person's history and drops hold none.
- A withdrawn report no longer stands, and isn't given as a reason for where the person may be.
- A recent report can be withdrawn, unless its sender gave the same time in an older one. The other recent reports are all kept, whoever sent them, and each stands unless those that are left replace or clear it.
- After a withdrawal, an agreed drop that the server still remembers has its turbine listed, unless each side has taken it back by the reports that are left.

These are about one withdrawal. It's only tested that "recent" means the person's last 64 reports, that their older ones survive a withdrawal, and that the history holds every report that has a `REPORT` line. What's said above of one side alone, and of open drops, holds over any run of reports and withdrawals. That all the other reports go on standing through such a run is only tested, and so is saving a history in batches.

**The plan** (src/board.stet, src/plan.stet, src/round.stet, src/trip.stet)
- Each boat in service has one round, with no more trips than it's allowed. A trip that collects anyone has a seat for everyone whom it collects, and the first also has one for everyone who may be aboard already. No seat is kept for anyone else.
- Between two trips the boat puts in to port. It does that only if someone may be aboard, and never at the end of its round.
- Anyone who may be on a turbine is either collected from it or at risk there, and never both.
- If a boat sets off now from where it was last reported, the last person is aboard by the time the forecast passes its wave limit or runs out. That counts every passage until then, and 10 minutes for each call at port, but not the last passage home. A travel time is never too short for the straight line at the boat's speed.
- A boat that sets off on a trip at the time that's worked out for it has the last person of its round aboard with 15 minutes to spare.
- Nobody is at risk if everyone who may be on a turbine was dropped there by a boat that has the seats and the time to go back for all its drops in one trip, latest first. Working out from the reports which boat dropped whom, and when, is only tested.

So a plan is safe to follow, but beyond that it isn't proved to be a good one. It may name someone who could be collected, or begin earlier than it needs to.

**The text** (src/edition.stet, src/screen.stet)
- Each technician on the roster has one `PERSON` line and is in `COUNT` once, unless they're confirmed in port or have no reports. Someone whose reports have all been withdrawn has none.
- For each turbine on that line, they're in an `AT-RISK` or a `STOP`. Everyone whom the plan misses is written as `AT-RISK`.
- Every `AT-RISK` and `STOP` comes from the plan, and is for a turbine that's listed for that person. A boat in service shows as many seats taken as there are people listed on it.
- Each call at port has an `UNLOAD`, which ends with everyone who may be aboard by then, and every `UNLOAD` is for such a call. That it's written once, in the right place among the boat's `STOP`s, is only tested.

**Changes** (src/commands.stet, src/state.stet)
- A report is recorded as its caller's own, with the time and places that they sent. A transfer that's accepted is added for everyone in it.
- No command takes someone who is offshore off the roster, or removes a turbine or a boat. Only a withdrawal can leave someone on the roster with none of their reports.
- A change's reply is `OK` only if the store has said that it's saved.

## What's only tested
`stet test --scripts` tries these on chosen and random cases, which could miss a fault.

**Reports**
- Enough reports are kept. So delays and repeats don't change the outcome when no report replaces another, a transfer stays agreed after 16 more reports or after one side's report of it is cleared, and a correction isn't forgotten.
- A drop still opens after an earlier report was over 48 hours late.
- After any run of reports and withdrawals, the outcome is as if a withdrawn report had never come, apart from an agreed drop.
- The right ones of the older reports can be withdrawn, doing so confirms nobody in the wrong place, and a withdrawal's reply has the right words.
- On a true day nobody is sought at a turbine once both reports of their collection have arrived, if there's one team leader and each reporter's lines arrive in order. NOTES.md has the exceptions.

**The plan.** The search isn't exhaustive, so it could name someone whom a cleverer plan would collect. Most of these tests don't tell it who dropped whom, which the server does.
- Nobody is sought twice at one turbine.
- On 200 small, tight days it names as few as any plan could, and on 40 days when each boat has all day to bring back its own teams it names nobody. On 400 small days, the first boat begins within 3 minutes of the latest possible time on average, and within 35 at worst.
- No seat or time goes to someone who is named anyway, if it could save someone else. On 150 crowded days, nobody who is named would fit in the rounds even with all the others who are named taken out.
- A boat that can collect nobody leaves the other rounds just as they'd be without it. One that can collect someone may still make another begin earlier.
- A pickup takes 5 minutes to come alongside and 2 for each person, a travel time isn't too long, and each boat is where its skipper last put it.

**The plan with several trips**
- On 300 small days, with up to three boats and seven pickups, it names as few as any plan could, with as few `UNLOAD`s. The first boat begins within 2 minutes of the latest possible time on average, and within 35 at worst. A run of 3,000 by hand did as well on names and `UNLOAD`s, but on 11 days it began over 35 minutes early, and once two hours.
- On 24 days when each of up to nine boats can bring back its own teams in full trips, it names nobody. It has one `UNLOAD` too many at most, and only when time is short and people are in doubt. By hand, with 80 boats and little time, it named nobody and had up to 8% too many.
- On 60 days when each of up to ten boats has just the time to go back for those it dropped, some of them in two full trips, it names nobody.
- Raising a boat's trips names no more people, since the search begins from the plan that it had. After a restart it begins afresh, and could then name more than it did before, though no more than it would with one trip each.
- The plan stays as it was while crews with teams of three follow it, through each landing. That isn't so while a large team boards, unless those who are aboard are reported partway through, as [Limits](#limits) says.

**The server**
- The rest of the board's text is right. That's the order of the lines and of a boat's stops, the times that are written, `trips n`, `WAVES`, `REPORT`, and how `COUNT` divides those aboard from those on turbines.
- Requests are read rightly, only a valid token signs in, each command is open to just its own roles, and a valid request is accepted.
- Each board is made from the latest saved data, every screen gets the same one, and whatever got `OK` survives a crash or a power cut.

## Older data
This build opens the data of every earlier one. **An older build may not open the data afterwards, so take a copy before you upgrade.**

- In data from when a drop's reports had to be within 10 minutes, one whose reports are up to 90 minutes apart is open unless the person is ashore. For someone who is, sending either report again opens it.
- In data from before drops were kept, a drop is open if its reports were still saved and the person isn't ashore. Reports dated before their landing, or over 20 minutes before their last agreed transfer, can't open another.
- A report from before there was `WITHDRAW` can be withdrawn on the same terms as one that's older than the person's last 64.
- A boat from before there was `TRIPS` has one trip.

It's proved that someone who is ashore in older data is ashore when it's opened. It's only tested which drops it opens, and that repeats don't bring back someone who is ashore in data from before drops were kept. The first two proofs about open drops don't cover someone whose reports began before a drop's two could be 90 minutes apart.
