# Who Is On Which Turbine

A TCP server that mirrors the whereabouts of offshore technicians, and shows when each boat must start collecting them to beat the weather. Skippers and team leaders each report every transfer, and the coordinator enters the site and the forecast. Every screen gets the same board: the head count, the unconfirmed transfers, a pickup round for each boat, and the names of those whom no round can collect in time.

## Running it

    stet build
    ./demo.sh tmp/main

The demo plays a short day and prints the board. To run the server itself, give each role its `name:token` pairs, with commas between them:

    token() { openssl rand -hex 16; }
    export COORDINATORS="shore:$(token)" LEADERS="kim:$(token)" SCREENS="wall:$(token)"
    export SKIPPERS="osprey:$(token),tern:$(token)"
    tmp/main --listen 127.0.0.1:7400 --data data

A skipper's name is that of the boat, and SCREENS is optional. Connections aren't encrypted, so keep them on a private network or in a tunnel.

## The protocol
A request is a line of words. Times are RFC 3339, positions are whole metres east and north of the port, and wave heights are in metres. A name is up to 32 of a-z, 0-9 and -, in either case.

| Who | Request | Meaning |
|-|-|-|
| everyone | `HELLO token` | This has to come first. |
| everyone | `SHOW` | Sends the board, with every change so far. |
| everyone | `WATCH` | Sends the board from now on, after changes and every 10 seconds. Other requests still work. |
| skipper, leader | `TRANSFER time from to name...` | These people stepped between a boat and a turbine, or a boat and `port`. Skippers report only for their own boat. |
| skipper | `POSITION time east north` | Where the boat is. Send it every minute or so while under way. |
| coordinator | `FORECAST height until [height until]...` | Replaces the forecast. The first height holds from now. |
| coordinator | `TECH name...`, `REMOVE name` | Adds to the roster, or removes someone who is ashore. |
| coordinator | `TURBINE name east north` | Adds or corrects a turbine. |
| coordinator | `BOAT name seats knots max-wave` | Adds or corrects a boat. |
| coordinator | `SERVICE boat in`, `SERVICE boat out` | Says whether the plan may use the boat. |

A change is answered with `OK` once it's on disk, or with `ERR` and a reason. After `ERR send-again` or no reply it may or may not have been saved, and it's safe to send again. Any other `ERR` means that nothing changed. A bad token, an unknown command or a line of over 8 KB closes the connection.

A transfer is **confirmed** when a skipper and a team leader give the same from and to, with times at most 10 minutes apart, and no other report contradicts them. Reports may arrive late, twice or in any order. To correct one, send the right one with the same time or a later one. The reply is like `OK ann=confirmed bob=unconfirmed cy=outdated`, where `outdated` means that later reports have overtaken this one, so check its time.

## The board

    BOARD 2027-01-07T09:05:19Z 12
    COUNT 4 aboard 0 on-turbines 3 unconfirmed 1
    AT-RISK dee t9
    WAVES 0.90
    BOAT osprey begin 2027-01-07T12:29:00Z deadline 2027-01-07T13:05:00Z seats 1/3 seen 2027-01-07T08:20:00Z
    STOP osprey t2 cy
    STOP osprey t1 ann bob cy
    BOAT tern out-of-service
    PERSON ann confirmed t1
    PERSON bob confirmed t1
    PERSON cy unconfirmed osprey t1 t2
    REPORT cy leader kim 2027-01-07T08:20:00Z osprey t1
    REPORT cy skipper osprey 2027-01-07T08:20:00Z osprey t2
    PERSON dee confirmed t9
    END

- `BOARD` has the time and the number of changes so far. A screen should raise an alarm if that time is more than half a minute old.
- `AT-RISK` names someone whom no boat has the seat or the time to collect, even by setting off now.
- `BOAT` says when to begin, which is a time, `now` or `none`. Then come when the waves get too high for it, how many seats may be taken already, and when its position was last reported. Its `STOP`s follow in order.
- `PERSON` lists each place where that person may be. That's both ends of a transfer that only one side has reported, but only the far end of one that both agreed on, even after one of them reports the next step from there. Someone who is unconfirmed keeps a seat on each such boat, is called for at each such turbine, and has `REPORT`s that show who said what.

The limits are 2,000 technicians, 1,000 turbines and 100 boats of up to 200 seats. At that size, with everyone unconfirmed, a change reaches the board in about half a second.

## What's proved
These are about the board as the server works it out from its saved data.
- Nobody on the roster is counted twice. Anyone who has ever been reported is counted, unless a skipper and a team leader both have them in port, and no report that still stands says otherwise.
- It takes a skipper and a team leader to confirm a transfer, and every report that still stands has to give the same one. A report stands until its sender speaks again, or both sides agree on something later.
- A place is listed for someone who is unconfirmed only if a standing report starts or ends there. Its start doesn't count if the other side reported the same transfer, and next reported the person leaving where it ended, unless both have had them back at the start since. That's proved of the reports that are still kept, and keeping enough of them is only tested.
- The start of a standing report is ruled out only if the other side has reported the same transfer, and hasn't replaced that report.
- A boat that's given a round has a seat for everyone whom it collects, and for everyone who may be aboard already.
- Anyone who may be on a turbine is either collected from it or listed as at risk, and never both. That includes any turbine where a standing report has left them.
- If a boat sets off now, then by the travel times its round ends no later than the moment when the forecast passes its wave limit or runs out. Setting off by the time that's worked out for it leaves 15 minutes to spare.

## What's only tested
- Which later agreements overtake which reports, that a later report which may be a correction makes a transfer one-sided again, and that delays and repeats don't change the outcome.
- That a transfer stays agreed after 16 more reports, or after one side's report of it is cleared.
- That nobody is called for, named or given a seat at a place that isn't listed for them.
- The travel times themselves, and the quality of the plan. The search isn't exhaustive, so it could name someone whom a cleverer plan would collect. On 200 small, tight days it names as few as any plan could.
- Reading requests, who may do what, and writing the board as text.
- That every screen gets the same board, and that whatever got `OK` survives a crash or a power cut.

That nobody who is offshore leaves the roster is checked on every change.
