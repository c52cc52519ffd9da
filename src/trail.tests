import random

const osprey = Place.boat("osprey")
const tern = Place.boat("tern")
const t1 = Place.turbine("t1")
const t2 = Place.turbine("t2")

fn at_minute(minute: Int) -> Moment { Moment.epoch() + 1m * minute }

// A report by the skipper of the boat in the transfer.
fn skipper(minute: Int, from: Place, to: Place) -> Report {
  :boat(boat) = (if from is :boat(_) { from } else { to }) else panic("a transfer has a boat")
  Report { by: :skipper(boat), at: at_minute(minute), from, to }
}

fn leader(minute: Int, from: Place, to: Place, name: Name = "kim") -> Report {
  Report { by: :leader(name), at: at_minute(minute), from, to }
}

fn by_both(minute: Int, from: Place, to: Place) -> List<Report> {
  [skipper(minute, from, to), leader(minute, from, to)]
}

// An ordinary day.
const boarding_of_both = by_both(0, :port, osprey)
const drop_of_both = by_both(60, osprey, t1)
const pickup_of_both = by_both(480, t1, osprey)
const landing_of_both = by_both(600, osprey, :port)

fn Trail.after(self, reports: [Report]) -> Whereabouts { @followed_by(reports).whereabouts() }

// Where someone is who was left on t1 at minute 60, after these further reports.
fn after_drop(reports: [Report]) -> Whereabouts { replay(drop_of_both + reports).whereabouts() }

expect Trail().is_ashore()

test "a transfer is confirmed once both sides report it, within ten minutes of each other" {
  expect after_drop([]) == :confirmed(t1)
  expect after_drop([skipper(300, t1, osprey)]) == :unconfirmed([osprey, t1])
  expect after_drop([leader(300, t1, osprey)]) == :unconfirmed([osprey, t1])
  expect after_drop([skipper(300, t1, osprey), leader(310, t1, osprey)]) == :confirmed(osprey)
  expect after_drop([skipper(300, t1, osprey), leader(311, t1, osprey)])
    == :unconfirmed([osprey, t1])
}

test "two team leaders can't confirm each other" {
  expect after_drop([leader(300, t1, osprey), leader(300, t1, osprey, "lee")]) is :unconfirmed(_)
}

test "each of several reports has to be within ten minutes of one from the other side" {
  pickup = by_both(300, t1, osprey)
  expect after_drop(pickup + [leader(each(290, 310), t1, osprey, "lee")]) == :confirmed(osprey)
  expect after_drop(pickup + [leader(311, t1, osprey, "lee")]) == :unconfirmed([osprey, t1])
}

test "a conflict lasts until the one who was wrong corrects it" {
  var trail = replay([skipper(60, osprey, t1), leader(60, osprey, t2)])
  expect trail.whereabouts() == :unconfirmed([osprey, t1, t2])
  trail.add(skipper(each(60, 61), osprey, t2))
  expect trail.whereabouts() == :confirmed(t2)
}

test "another boat may do the pickup, even straight after the drop" {
  minute = each(61, 300)
  expect after_drop(by_both(minute, t1, tern)) == :confirmed(tern)
}

test "two skippers who both claim someone conflict, whoever the leader agrees with" {
  rival = skipper(each(295, 300, 305), t1, osprey)
  expect after_drop([rival] + by_both(300, t1, tern)) == :unconfirmed([osprey, t1, tern])
}

test "a later agreed transfer clears an old conflict" {
  conflict: List<Report> = [skipper(300, t1, osprey), leader(300, t1, tern)]
  expect after_drop(conflict + by_both(360, tern, :port)) == :confirmed(:port)
}

test "later reports clear nothing just by ending at the same place" {
  lee = leader(100, osprey, t2, "lee")
  kim = each(leader(311, t1, osprey), leader(300, :port, osprey))
  expect replay([lee, skipper(300, t1, osprey), kim]).standing.has(lee)
}

test "a report is cleared once both sides date their transfer over ten minutes after it" {
  lee = leader(100, osprey, t2, "lee")
  (first, second) = (each(110, 111), each(110, 111))
  trail = replay([lee, skipper(first, t1, osprey), leader(second, t1, osprey)])
  expect trail.whereabouts().places().has(t2) == (first == 110 or second == 110)
}

test "yesterday's return doesn't confirm today's" {
  today: List<Report> = [skipper(900, :port, osprey), skipper(1_440, osprey, :port)]
  trail = replay(by_both(0, osprey, :port) + today)
  expect trail.whereabouts() == :unconfirmed([osprey, :port])
}

test "a turbine stays possible while the leader is silent, however much the skipper says" {
  var trail = replay(drop_of_both)
  for hour in 2..100 { trail.add(skipper(hour * 60, osprey, :port)) }
  expect trail.whereabouts() is :unconfirmed(possible) and possible.has(t1)
  expect trail.reports.size == max_reports_per_reporter + 1
}

// ## After an agreed transfer

// Where someone is whom osprey collected from t1 at minute 300, after these further reports.
fn after_pickup(reports: [Report]) -> Whereabouts { after_drop(by_both(300, t1, osprey) + reports) }

test "only the sender's next report says whether an agreed transfer is in doubt" {
  landing = skipper(360, osprey, :port)
  expect after_pickup([landing, skipper(400, t2, osprey)]) == :unconfirmed([osprey, t2])
  expect after_pickup([landing, skipper(301, t2, osprey)]) == :unconfirmed([osprey, :port, t1])
  expect after_pickup([landing, skipper(300, t2, osprey)]) == :unconfirmed([osprey, :port, t1])
}

test "a second pickup can't borrow the agreement of the first, once both have the person back" {
  back = by_both(303, osprey, t1)
  one_sided = back + [leader(308, t1, osprey), skipper(360, osprey, :port)]
  expect after_pickup(one_sided) == :unconfirmed([osprey, :port, t1])
  expect after_pickup(one_sided + [skipper(308, t1, osprey)]) == :unconfirmed([osprey, :port])
}

// This is one of the exceptions to rule 7 in NOTES.md.
test "a true report that overtakes its sender's last looks like a correction until that arrives" {
  (drop, pickup) = (skipper(320, osprey, t2), skipper(400, t2, osprey))
  expect after_pickup([pickup]) == :unconfirmed([osprey, t1, t2])
  expect after_pickup([pickup, drop]) == :unconfirmed([osprey, t2])
}

// Tern's agreed pickup is over ten minutes after kim's report of the first, but not osprey's.
test "a pickup stays agreed when a later transfer clears just one side's report of it" {
  name: Name = if each(false, true) { "kim" } else { "lee" }
  reports: List<Report> = [
    leader(300, t1, osprey),
    skipper(302, t1, osprey),
    leader(306, osprey, t2, name),
    leader(311, t2, tern, name),
    skipper(311, t2, tern),
  ]
  first = each(0..5)
  expect after_drop(reports[first..] + reports[..first]) == :unconfirmed([osprey, tern])
}

// From minute 360, osprey's skipper alone reports twenty visits to t2.
fn many_visits() -> List<Report> {
  var reports = List<Report>()
  for hour in 6..26 {
    reports.extend([skipper(hour * 60, osprey, t2), skipper(hour * 60 + 30, t2, osprey)])
  }

  reports
}

test "a pickup stays agreed however much one side goes on to report, until it's corrected" {
  expect after_pickup(many_visits()) == :unconfirmed([osprey, t2])
  expect after_pickup(many_visits().reversed()) == :unconfirmed([osprey, t2])
  expect after_pickup(many_visits() + [skipper(300, t1, osprey)]) == :unconfirmed([osprey, t2])
  expect after_pickup(many_visits() + [skipper(each(300, 301, 360), t2, osprey)])
    == :unconfirmed([osprey, t1, t2])
}

test "a pickup goes on clearing the drop before it, however much one side goes on to report" {
  minute = each(60, 295)
  drop: List<Report> = [skipper(minute, osprey, t1)]
  by_lee: List<Report> = [leader(minute, osprey, t1, "lee")]
  pickup = by_both(300, t1, osprey)
  expect replay(drop + by_lee + pickup + many_visits()).whereabouts() == :unconfirmed([osprey, t2])
  expect replay(drop + pickup + many_visits() + by_lee).whereabouts() == :unconfirmed([osprey, t2])
}

test "a return goes on undoing the pickup before it, however much one side goes on to report" {
  back: List<Report> = [skipper(303, osprey, t1), leader(303, osprey, t1, "lee")]
  one_sided: List<Report> = [leader(308, t1, osprey), skipper(320, osprey, :port)]
  by_lee = many_visits().map(report => Report { ..report, by: :leader("lee") })
  expect after_pickup(back + one_sided + by_lee).places().has(t1)
}

test "a pickup isn't matched for the first time after sixteen later reports" {
  pickup: List<Report> = [skipper(300, t1, osprey)]
  visits = many_visits()
  late = leader(300, t1, osprey)
  expect after_drop(pickup + visits[..15] + [late]) == :unconfirmed([osprey, t2])
  expect after_drop(pickup + visits[..each(16, 17, 18)] + [late]) == :unconfirmed([osprey, t1, t2])
  expect after_drop(visits[..each(17, 18)] + [late] + pickup) == :unconfirmed([osprey, t1, t2])
}

// ## Open drops

// Where someone is who was left on t1 at minute 60, and whom both sides land at minute 600.
fn after_landing(reports: [Report]) -> Whereabouts { after_drop(landing_of_both + reports) }

const left_on_t1 = Whereabouts.unconfirmed([:port, t1])

test "any skipper and any leader can close a drop, however far apart their times are" {
  expect after_landing([skipper(61, t1, tern), leader(500, t1, osprey, "lee")]) == :confirmed(:port)
  expect after_landing([skipper(61, t1, tern), skipper(61, t1, osprey)]) == left_on_t1
  expect after_landing([leader(61, t1, tern), leader(61, t1, tern, "lee")]) == left_on_t1
}

test "leaving a turbine counts only if it's dated after that side's report of the drop" {
  drop: List<Report> = [skipper(60, osprey, t1), leader(70, osprey, t1), skipper(65, t1, tern)]
  minute = each(65, 70, 71)
  expect replay(drop + landing_of_both + [leader(minute, t1, tern, "lee")]).is_ashore()
    == (minute == 71)
}

test "one side may correct a drop while the other reports a collection" {
  by_skipper = skipper(300, t1, osprey)
  expect after_landing([by_skipper, leader(60, :port, osprey)]) == :confirmed(:port)
  expect after_landing([by_skipper, leader(61, :port, osprey)]) == left_on_t1
  expect after_landing([by_skipper, leader(60, :port, osprey, "lee")]) == left_on_t1
}

test "each leader who reported a drop has to correct their own report" {
  lee = leader(62, osprey, t1, "lee")
  corrected = [lee] + by_both(60, :port, osprey)
  expect after_landing(corrected) == left_on_t1
  expect after_landing(corrected + [leader(62, :port, osprey, "lee")]) == :confirmed(:port)
}

test "a correction stops counting when the report that it replaced is sent again" {
  corrected = by_both(60, :port, osprey)
  expect after_landing(corrected + [leader(60, :port, tern)]) == :confirmed(:port)
  expect after_landing(corrected + [leader(60, osprey, t1)]) == left_on_t1
}

test "when one report of leaving is replaced, another still counts" {
  pickups = by_both(300, t1, osprey) + [leader(320, t1, tern)]
  (first, second) = (leader(300, :port, osprey), leader(320, :port, osprey))
  expect after_landing(pickups + [each(first, second)]) == :confirmed(:port)
  expect after_landing(pickups + [first, second]) == left_on_t1
}

test "a drop that's corrected before the other side reports it was never agreed" {
  reports: List<Report> = [
    skipper(60, osprey, t1),
    skipper(60, :port, osprey),
    leader(60, osprey, t1),
  ]
  expect replay(reports + landing_of_both).is_ashore()
}

test "several drops can be open, and each is closed by itself" {
  on_t2 = by_both(120, osprey, t2)
  off_t1 = by_both(100, t1, osprey)
  expect after_landing(on_t2) == :unconfirmed([:port, t1, t2])
  expect after_landing(on_t2 + off_t1) == :unconfirmed([:port, t2])
  expect after_landing(off_t1 + by_both(200, tern, t1)) == left_on_t1
}

test "a drop's reports are shown when nothing else lists its turbine, and each just once" {
  drop = drop_of_both + [leader(61, osprey, t1, "lee")]
  var trail = replay(drop + landing_of_both)
  expect trail.reasons() == landing_of_both + drop

  // Crews still need to see what was agreed after one side has corrected it.
  trail.add(skipper(60, :port, osprey))
  expect trail.reasons() == landing_of_both + drop

  trail.add(skipper(700, t1, tern))
  expect trail.reasons() == trail.standing
}

test "someone was dropped as the skipper says, and as both say if they agree" {
  (by_osprey, by_kim) = (skipper(60, osprey, t1), leader(65, osprey, t1))
  expect replay([by_osprey, by_kim, skipper(66, tern, t1)]).drop_on(t1) == by_osprey
  expect replay([by_osprey, leader(65, tern, t1)]).drop_on(t1) == by_osprey
  expect replay([by_kim, skipper(66, tern, t2)]).drop_on(t1) == by_kim
  expect replay([skipper(300, t1, osprey)]).drop_on(t1) is none

  yesterday = daily_visits(t1, -1, -1) + by_both(0, :port, tern)
  expect replay(yesterday + [leader(60, tern, t1)]).drop_on(t1)?.from == tern
}

fn is_ashore_in_every_order(trail: Trail, unsent: [Report]) -> Bool {
  if unsent.is_empty() { return trail.is_ashore() }
  unsent.all(report => {
    var next = copy trail
    next.add(report)
    is_ashore_in_every_order(next, unsent.filter(other => other != report))
  })
}

test "a day's eight reports end ashore in each of their 40,320 orders" {
  set_time_limit(120s)
  transfers = [
    (0, Place.port, osprey),
    (60, osprey, t1),
    (480, t1, osprey),
    (539, osprey, Place.port),
  ]
  var reports = List<Report>()
  for (minute, from, to) in transfers { reports.extend(by_both(minute, from, to)) }

  expect is_ashore_in_every_order(Trail(), reports)
}

// ## Over several days

const minutes_per_day = 1_440

// Both sides report a visit to that turbine on each of those days, from port and back.
fn daily_visits(turbine: Place, first_day: Int, last_day: Int) -> List<Report> {
  transfers = [
    (0, Place.port, osprey),
    (60, osprey, turbine),
    (480, turbine, osprey),
    (540, osprey, Place.port),
  ]
  var reports = List<Report>()
  for day in first_day..=last_day {
    for (minute, from, to) in transfers {
      at = day * minutes_per_day + minute
      reports.extend(by_both(at, from, to))
    }
  }

  reports
}

test "a drop stays open for a month, and reports from its own day can still close it" {
  month = daily_visits(t2, 1, 30)
  expect after_landing(month) == left_on_t1
  (by_skipper, by_leader) =
    (skipper(300, t1, osprey), each(leader(300, t1, osprey), leader(60, :port, osprey)))
  expect after_landing([by_skipper] + month + [by_leader]) == :confirmed(:port)
  expect after_landing([by_skipper] + month + [skipper(300, t2, osprey), by_leader]) == left_on_t1
}

test "an old drop opens again when the recent report that closed it is replaced" {
  minute = 31 * minutes_per_day
  pickup = by_both(minute, t1, osprey)
  mended = by_both(minute, t2, osprey)
  expect after_landing(daily_visits(t2, 1, 30) + pickup) == :confirmed(osprey)
  expect after_landing(daily_visits(t2, 1, 30) + pickup + mended) == :unconfirmed([osprey, t1])
}

test "repeating a closed drop doesn't reopen it, however many days later" {
  later = daily_visits(t2, 1, each(1..6))
  expect replay(daily_visits(t1, 0, 0) + later + drop_of_both).is_ashore()
}

test "a drop opens if its second report is less than 48 hours late, even with an earlier first" {
  minute = 60 + 2 * minutes_per_day - each(1, 0)
  landing = by_both(minute, osprey, :port)
  reports: List<Report> = [skipper(-30, osprey, t1), leader(60, osprey, t1)]
  first = each(0, 1)
  expect replay(reports[..first] + landing + reports[first..]).is_ashore()
    == (minute == 60 + 2 * minutes_per_day)
}

test "a year of visits leaves only the drops that were open in the last 49 and a half hours" {
  drops = replay(daily_visits(t1, 0, 365)).drops
  expect drops.reports.size == 12 and drops.closed.size == 3 and drops.open.is_empty()
}

// ## Data from before drops were kept

// What the earlier program saved after these reports, as it's read now.
fn saved_earlier(heard: [Report]) -> Trail {
  Trail { reports, standing, cleared, partners, crowded_out, .. } = replay(heard)
  saved = TrailV1 { reports, standing, cleared, partners, crowded_out }
  with_drops_matched_again(TrailV2.of(with_drops_from_reports(saved)))
}

test "someone who is ashore in old data stays ashore, even if their drop is repeated" {
  minute = each(60, 585, 595)
  drop = by_both(minute, osprey, t1)
  trail = saved_earlier(drop + landing_of_both)
  expect trail.is_ashore() and trail.after(drop) == :confirmed(:port)
  expect trail.after(daily_visits(t2, 1, 1)) == :confirmed(:port)

  next_drop = by_both(601, osprey, t1)
  expect trail.after(next_drop + daily_visits(t2, 1, 1)) == left_on_t1
}

test "a drop is open if old data has its reports" {
  first = each(0, 1, 2)
  expect saved_earlier(drop_of_both[..first]).after(drop_of_both[first..] + landing_of_both)
    == left_on_t1
  landings: List<Report> = [skipper(600, osprey, :port), leader(600, tern, :port)]
  expect saved_earlier(drop_of_both + landings).whereabouts()
    == :unconfirmed([osprey, :port, t1, tern])

  // Sixteen later reports have crowded out the skipper's.
  on_t1 = saved_earlier(drop_of_both + many_visits())
  expect on_t1.after(daily_visits(t2, 2, 2)) == left_on_t1
}

test "a drop that was closed in old data isn't reopened by repeating it" {
  day = daily_visits(t1, 0, 0) + daily_visits(t2, 1, 1)
  saved = each(6..=16)
  expect saved_earlier(day[..saved]).after(day[2..4] + day[saved..]) == :confirmed(:port)
}

// ## Data from when a drop's reports had to be within ten minutes

const drop_an_hour_apart: List<Report> = [skipper(60, osprey, t1), leader(120, osprey, t1)]

// What that program saved after these reports, none of which opened a drop, as it's read now.
fn saved_with_no_drop(heard: [Report]) -> Trail {
  trail = replay(heard)
  drops = Drops { ..trail.drops, open: [], closed: [] }
  with_drops_matched_again(TrailV2.of(Trail { ..trail, drops }))
}

test "a drop in that data is open, unless the person is ashore or it was taken back" {
  expect saved_with_no_drop(drop_an_hour_apart).after(landing_of_both) == left_on_t1
  expect saved_with_no_drop(drop_an_hour_apart + by_both(480, t2, osprey)).whereabouts()
    == :unconfirmed([osprey, t1])
  expect saved_with_no_drop(drop_an_hour_apart + pickup_of_both).whereabouts() == :confirmed(osprey)

  ashore = saved_with_no_drop(drop_an_hour_apart + landing_of_both)
  expect ashore.is_ashore() and ashore.after(daily_visits(t2, 1, 1)) == :confirmed(:port)
  expect ashore.after(drop_an_hour_apart) == left_on_t1
}

// ## Withdrawals

// What's saved about one person.
data Saved { trail: Trail, history: History }

fn saved_after(reports: [Report]) -> Saved {
  var saved = Saved { trail: Trail(), history: History(Trail()) }
  saved.hear(reports)
  saved
}

fn Saved.hear(edit self, reports: [Report]) {
  for report in reports {
    @trail.add(report)
    @history.add(report)
  }
}

fn Saved.withdraw(edit self, report: Report) -> Verdict {
  @trail.withdraw(edit @history, Withdrawal { by: report.by, at: report.at })
}

// Where the person is once each of those reports has been withdrawn.
fn Saved.without(edit self, reports: [Report]) -> Whereabouts {
  for report in reports { expect @withdraw(report) is :withdrawn }
  @trail.whereabouts()
}

test "withdrawing a day's transfers from the last to the first brings back each one before" {
  var saved = saved_after(boarding_of_both + drop_of_both + pickup_of_both + landing_of_both)
  expect saved.without(landing_of_both[..1]) == :unconfirmed([osprey, :port])
  expect saved.without(landing_of_both[1..]) == :confirmed(osprey)
  expect saved.without(pickup_of_both) == :confirmed(t1)
  expect saved.without(drop_of_both) == :confirmed(osprey)
  expect saved.without(boarding_of_both[..1]) == :unconfirmed([osprey, :port])
  expect saved.without(boarding_of_both[1..]) == :confirmed(:port)
}

test "a report comes back when the agreement that cleared it is withdrawn" {
  var saved = saved_after([leader(100, osprey, t2, "lee")] + landing_of_both)
  expect saved.without([landing_of_both[each(0, 1)]]) == :unconfirmed([osprey, :port, t2])
}

test "withdrawing a correction doesn't bring back the report that it replaced" {
  (slip, correction) = (skipper(60, osprey, t1), skipper(60, osprey, t2))
  var saved = saved_after(boarding_of_both + [slip, correction])
  expect saved.without([correction]) == :confirmed(osprey)
  expect saved.withdraw(slip) is :no_such_report
}

test "one side's withdrawal leaves an agreed drop open, with only the other's report shown" {
  first = each(0, 1)
  (one, other) = (drop_of_both[first], drop_of_both[1 - first])
  var saved = saved_after(drop_of_both)
  is_landed = each(false, true)
  if is_landed { saved.hear(landing_of_both) }
  expect saved.without([one]).places().has(t1)
  if not is_landed { saved.hear(landing_of_both) }
  expect saved.trail.whereabouts() == left_on_t1
  expect saved.trail.reasons() == landing_of_both + [other]
  expect saved.without([other]) == :confirmed(:port)
}

test "one side may withdraw a drop while the other corrects it or reports a collection" {
  taking_back = each(leader(60, :port, osprey), leader(480, t1, osprey))
  var saved = saved_after(drop_of_both + landing_of_both + [taking_back])
  expect saved.without([skipper(60, osprey, t1)]) == :confirmed(:port)
}

test "withdrawing a collection opens its drop again" {
  var saved = saved_after(drop_of_both + pickup_of_both + landing_of_both)
  expect saved.without([pickup_of_both[each(0, 1)]]) == left_on_t1
}

test "a drop that's withdrawn before the other side reports it was never agreed" {
  var saved = saved_after(drop_of_both[..1])
  expect saved.without(drop_of_both[..1]) == :confirmed(:port)
  saved.hear(drop_of_both[1..] + landing_of_both)
  expect saved.trail.is_ashore()
}

test "a drop that both sides withdrew has to be agreed afresh" {
  var saved = saved_after(drop_of_both + landing_of_both)
  expect saved.without(drop_of_both) == :confirmed(:port)
  saved.hear(drop_of_both[..1])
  expect saved.trail.is_ashore()
  saved.hear(drop_of_both[1..])
  expect saved.trail.reasons() == landing_of_both + drop_of_both
}

test "a report that sixteen more have crowded out comes back when they're withdrawn" {
  var saved = saved_after([skipper(60, osprey, t1)] + many_visits())
  expect saved.without(many_visits()) == :unconfirmed([osprey, t1])
}

test "repeats don't use up the history, and a year of visits leaves only its last reports" {
  var saved = saved_after([])
  for _ in 0..100 { saved.hear(boarding_of_both + drop_of_both) }
  expect saved.without(drop_of_both) == :confirmed(osprey)

  History { settled, recent, .. } = saved_after(daily_visits(t1, 0, 365)).history
  expect recent.size == 64 and settled.reports.size == 2 and settled.drops == Drops {}
}

// The same reports, saved before histories were kept.
fn saved_with_no_history(reports: [Report]) -> Saved {
  trail = replay(reports)
  Saved { trail, history: History(trail) }
}

test "a slip in old data can be withdrawn" {
  slip = skipper(1_440, :port, osprey)
  var saved = saved_with_no_history(daily_visits(t1, 0, each(-1, 0)) + [slip])
  expect saved.without([slip]) == :confirmed(:port)
  expect saved.withdraw(slip) is :no_such_report

  too_late = skipper(180, osprey, t1)
  saved = saved_with_no_history(boarding_of_both + [too_late] + drop_of_both)
  expect saved.without([too_late]) == :confirmed(t1)
}

test "both sides can withdraw a new transfer that follows old data" {
  var saved = saved_with_no_history(boarding_of_both + drop_of_both)
  saved.hear(pickup_of_both + landing_of_both)
  expect saved.without(pickup_of_both + landing_of_both) == :confirmed(t1)
}

test "only one side can withdraw a transfer in old data, if what it cleared may be gone" {
  correction: List<Report> = if each(false, true) { [skipper(600, osprey, t2)] } else { [] }
  var saved = saved_with_no_history(boarding_of_both + landing_of_both + correction)
  expect saved.without(landing_of_both[..1]) == :unconfirmed([osprey, :port])

  before = copy saved
  expect saved.withdraw(landing_of_both[1]) is :too_old and saved == before
  saved.hear([leader(600, osprey, t1)])
  expect saved.withdraw(landing_of_both[1]) is :too_old
}

test "the first of sixteen reports in old data stays, since it may have crowded out others" {
  visits = many_visits()
  var saved = saved_with_no_history(visits)
  expect saved.without(visits.last_items(15)) == :unconfirmed([osprey, t2])
  first = visits[visits.size - 16]
  expect saved.withdraw(first) is :too_old and saved.trail.standing == [first]
}

test "an agreed transfer can be withdrawn by both sides until it's over 64 reports old" {
  days = each(7, 8)
  later = daily_visits(t2, 1, days)
  var saved = saved_after(boarding_of_both + later)
  expect saved.without(later) == :confirmed(osprey)
  expect saved.without(boarding_of_both[..1]) == :unconfirmed([osprey, :port])
  expect saved.withdraw(boarding_of_both[1]) == if days == 7 { :withdrawn } else { :too_old }
}

test "an open drop can be withdrawn a month later, even if it was corrected" {
  correction: List<Report> = if each(false, true) { [skipper(60, :port, osprey)] } else { [] }
  var saved = saved_after(drop_of_both + correction + daily_visits(t2, 1, 30))
  expect saved.without(drop_of_both[..1]) == left_on_t1
  expect not saved.trail.reasons().has(drop_of_both[0])
  expect saved.withdraw(drop_of_both[0]) is :no_such_report
  expect saved.without(drop_of_both[1..]) == :confirmed(:port)
}

// ## Drawn cases

// Few values, so that reports often agree, conflict and tie.
type Step = Int where 0 <= it <= 7
data Sample { is_skipper: Bool, is_tern: Bool, is_t2: Bool, is_drop: Bool, step: Step }

fn Sample.report(self) -> Report {
  boat = if @is_tern { tern } else { osprey }
  turbine = if @is_t2 { t2 } else { t1 }
  (from, to) = if @is_drop { (boat, turbine) } else { (turbine, boat) }
  if @is_skipper { skipper(@step * 5, from, to) } else { leader(@step * 5, from, to) }
}

test "delays and repeats don't change the outcome" (samples: List<Sample>, seed: u64) {
  // Corrections are left out, since it's their order that says which one holds.
  var reports = List<Report>()
  for sample in samples {
    report = sample.report()
    if not reports.any(one => one.by == report.by and one.at == report.at) { reports.push(report) }
  }

  var jumbled = reports + reports, rng = random.new(seed)
  rng.shuffle(edit jumbled)
  expect replay(jumbled).whereabouts() == replay(reports).whereabouts()
}

test "a day that both sides report truly ends confirmed, whatever the radio does" (seed: u64) {
  var rng = random.new(seed), reports = List<Report>(), place = Place.port, minute = 0
  for _ in 0..rng.below(14) {
    choices: List<Place> = if place is :boat(_) { [:port, t1, t2] } else { [osprey, tern] }
    next = choices[rng.below(choices.size)]
    minute += if rng.chance(0.5) { 5 } else { 60 }
    reports.push(skipper(minute, place, next))
    reports.push(
      leader(minute + rng.below(5), place, next, if rng.chance(0.5) { "kim" } else { "lee" })
    )
    place = next
  }

  rng.shuffle(edit reports)
  expect replay(reports).whereabouts() == :confirmed(place)
}

// The places that all the reports ever heard give a reason for, worked out with nothing forgotten.
fn places_with_a_reason(standing: [Report], heard: [Report]) -> Set<Place> {
  var places = turbines_left_on(heard)
  for word in standing {
    places.add(word.to)
    stays_agreed = heard.any(other => {
      if not is_one_transfer(word, other) { return false }
      if standing.has(other) { return true }

      later = heard.filter(one => one.at > other.at)
      returns = later.filter(one => one.to == word.from)
      if returns.any(a => returns.any(b => is_one_transfer(a, b))) { return false }

      next = later.filter(one => one.by == other.by).min_by(one => one.at)
      next is not some(step) or step.from == word.to
    })

    if not stays_agreed { places.add(word.from) }
  }

  places
}

// The turbines where a drop is open, as README.md describes it and with nothing forgotten. `heard`
// is in the order of arrival.
fn turbines_left_on(heard: [Report]) -> Set<Place> {
  var current = List<Report>(), agreed = List<Report>()
  for report in heard {
    current.retain(one => one.by != report.by or one.at != report.at)
    current.push(report)
    for other in current {
      if is_one_drop(report, other) { agreed.extend([report, other]) }
    }
  }

  not_taken_back = agreed.filter(word => {
    side = current.filter(one => (one.by is :leader(_)) == (word.by is :leader(_)))
    side.has(word) and not side.any(one => one.from == word.to and one.at > word.at)
  })

  Set.of(not_taken_back.map(word => word.to))
}

fn is_one_transfer(a: Report, b: Report) -> Bool {
  (a.by, b.by) is (:skipper(_), :leader(_)) | (:leader(_), :skipper(_))
    and (a.from, a.to) == (b.from, b.to)
    and -10m <= a.at - b.at <= 10m
}

fn is_one_drop(a: Report, b: Report) -> Bool {
  a.to is :turbine(_)
    and is_one_transfer(a, Report { ..b, at: a.at })
    and -90m <= a.at - b.at <= 90m
}

fn any_report(edit rng: random.Rng) -> Report {
  var report = Sample {
    is_skipper: rng.chance(0.5),
    is_tern: rng.chance(0.3),
    is_t2: rng.chance(0.3),
    is_drop: rng.chance(0.5),
    step: rng.below(8),
  }.report()

  if report.by is :leader(_) and rng.chance(0.3) { report.by = :leader("lee") }
  report
}

test "whatever is reported, the places listed are those with a reason" (seed: u64) {
  var rng = random.new(seed)
  for _ in 0..50 {
    var trail = Trail(), heard = List<Report>()
    for _ in 0..14 {
      report = any_report(edit rng)

      // A correction can undo an agreement, but doesn't bring back the reports that it cleared.
      if heard.any(one => one.by == report.by and one.at == report.at) { continue }

      heard.push(report)
      trail.add(report)
      expect Set.of(trail.whereabouts().places()) == places_with_a_reason(trail.standing, heard)
    }
  }
}

// After a busy half hour, some reporters go on alone for twenty hours. Then the radio repeats
// itself.
test "however long the day, the outcome is as if nothing were forgotten" (seed: u64) {
  var rng = random.new(seed), heard = List<Report>()
  for _ in 0..14 {
    report = any_report(edit rng)
    if not heard.any(one => one.by == report.by and one.at == report.at) { heard.push(report) }
  }

  repeats = rng.sample(heard, rng.below(heard.size))
  for turn in 1..=rng.between(1, 2) {
    by = any_report(edit rng).by
    for hour in 0..20 {
      heard.push(Report { ..any_report(edit rng), by, at: at_minute((turn * 20 + hour) * 60) })
    }
  }

  trail = replay(heard + repeats)
  standing = heard.filter(word => not is_set_aside_by(word, heard))
  expect Set.of(trail.standing) == Set.of(standing)
  expect Set.of(trail.whereabouts().places()) == places_with_a_reason(standing, heard)
}

fn is_set_aside_by(word: Report, heard: [Report]) -> Bool {
  later = heard.filter(one => one.at > word.at)
  clearing = later.filter(one => one.at > word.at + 10m or one.from == word.to)
  later.any(one => one.by == word.by) or clearing.any(a => clearing.any(b => is_one_transfer(a, b)))
}

// The places that have to be listed, by all that was ever reported. `heard` has the reports that
// were replaced too, since a correction doesn't bring back what an agreement cleared.
fn places_owed(heard: [Report], current: [Report]) -> Set<Place> {
  var places = Set<Place>()
  for word in current {
    if is_set_aside_by(word, heard) { continue }

    places.add(word.to)
    is_matched = current.any(other => {
      if not is_one_transfer(word, other) { return false }
      next = current.filter(one => one.by == other.by and one.at > other.at).min_by(one => one.at)
      next is not some(step) or step.from == word.to
    })

    if not is_matched { places.add(word.from) }
  }

  places
}

// Osprey's skipper runs past the sixteen reports that are kept, in any order, and often corrects
// one.
test "on a long day of corrections, no place is ruled out by a report in doubt" (seed: u64) {
  var rng = random.new(seed), trail = Trail(), heard = List<Report>(), current = List<Report>()
  for _ in 0..80 {
    is_skipper = rng.chance(0.8)
    sample = Sample {
      is_skipper,
      is_tern: rng.chance(0.1),
      is_t2: rng.chance(0.3),
      is_drop: rng.chance(0.5),
      step: rng.below(if is_skipper { 8 } else { 4 }),
    }

    var report = sample.report()
    if report.by == :skipper("osprey") and rng.chance(0.6) { report.at += 5m * rng.below(30) }
    if report.by is :leader(_) and rng.chance(0.3) { report.by = :leader("lee") }

    heard.push(report)
    current.retain(one => one.by != report.by or one.at != report.at)
    current.push(report)
    trail.add(report)
    expect Set.of(trail.whereabouts().places()).has_all(places_owed(heard, current))
  }
}

// The places that someone is at in turn, starting from port.
fn journey(transfers: Int, edit rng: random.Rng) -> List<Place> {
  var places: List<Place> = [:port]
  ashore: List<Place> = [:port, t1, t2, :turbine("t3"), :turbine("t4")]
  for step in 0..transfers {
    boat = if rng.chance(0.7) { osprey } else { tern }
    places.push(if step % 2 == 0 { boat } else { ashore[rng.below(ashore.size)] })
  }

  places
}

// On a quick day, lee takes over from kim, and each reporter falls silent at some point.
test "on a true day, no turbine is listed that was left before the reports part ways" (seed: u64) {
  var rng = random.new(seed)
  for _ in 0..50 {
    places = journey(10, edit rng)
    (osprey_until, tern_until, lee_until) = (rng.below(14), rng.below(14), rng.below(14))
    lee_from = rng.below(14)
    var reports = List<Report>(), minute = 0, agreed = 0
    for step in 0..10 {
      (from, to) = (places[step], places[step + 1])
      minute += if rng.chance(0.8) { 4 + rng.below(3) } else { 60 }
      has_skipper = step < (if from == osprey or to == osprey { osprey_until } else { tern_until })
      has_leader = step < lee_until
      name: Name = if step < lee_from { "kim" } else { "lee" }
      if has_skipper { reports.push(skipper(minute + rng.below(4), from, to)) }
      if has_leader { reports.push(leader(minute + rng.below(4), from, to, name)) }
      if has_skipper and has_leader and agreed == step { agreed += 1 }
    }

    rng.shuffle(edit reports)
    listed = replay(reports).whereabouts().places()
    expect listed.all(place => place is not :turbine(_) or places[agreed..].has(place))
  }
}

test "however far one side runs ahead, it's the last agreed place or their latest" (seed: u64) {
  var rng = random.new(seed), trail = Trail(), ahead = List<Report>()
  agreed = 1 + rng.below(6)
  is_skipper_ahead = rng.chance(0.5)

  // With one boat, the skippers' side is one reporter.
  places = journey(agreed + 1 + rng.below(40), edit rng)
    .map(place => if place == tern { osprey } else { place })
  for step in 0..places.size - 1 {
    by_skipper = skipper(step * 60, places[step], places[step + 1])
    by_leader = leader(step * 60 + rng.below(11), places[step], places[step + 1])
    if step < agreed {
      trail.add(by_skipper)
      trail.add(by_leader)
    } else {
      ahead.push(if is_skipper_ahead { by_skipper } else { by_leader })
    }
  }

  rng.shuffle(edit ahead)
  for report in ahead {
    trail.add(report)
    expect trail.whereabouts().places().has(places[agreed])
  }

  expect Set.of(trail.whereabouts().places()) == Set.of(places.last_items(2) + [places[agreed]])
}

test "nothing that one side says takes someone off their turbine" (samples: List<Sample>) {
  is_skipper = each(true, false)
  var trail = replay(by_both(10, osprey, t1))
  for sample in samples {
    trail.add(Sample { ..sample, is_skipper }.report())
    expect trail.whereabouts().places().has(t1)
  }
}

// Any transfer in two hours, from one of four reporters. The other side often reports it too.
fn any_transfer(edit rng: random.Rng) -> List<Report> {
  boat = if rng.chance(0.7) { osprey } else { tern }
  place = [Place.port, t1, t1, t2][rng.below(4)]
  (from, to) = if rng.chance(0.5) { (boat, place) } else { (place, boat) }
  minute = rng.below(6) * 20
  name: Name = if rng.chance(0.7) { "kim" } else { "lee" }
  both: List<Report> = [
    skipper(minute, from, to),
    leader(minute + rng.below(4) * 5, from, to, name),
  ]
  both.filter(_ => rng.chance(0.8))
}

// With so few times, many reports replace one, and many of those are replaced in turn.
test "whatever is reported, a turbine is listed until each side takes its drop back" (seed: u64) {
  var rng = random.new(seed)
  for _ in 0..10 {
    var trail = Trail(), heard = List<Report>()
    for _ in 0..20 {
      for report in any_transfer(edit rng) {
        heard.push(report)
        trail.add(report)
        expect Set.of(trail.whereabouts().places()).has_all(turbines_left_on(heard))
      }
    }
  }
}

// Time passes by half days, for three weeks. A report is up to 38 hours late, or else any number.
test "forgetting never opens a drop, and loses one only if a report is too late" (seed: u64) {
  is_in_time = each(true, false)
  var rng = random.new(seed), trail = Trail(), heard = List<Report>()
  for step in 0..120 {
    half_days = step / 3 - rng.below(if is_in_time or rng.chance(0.7) { 4 } else { 40 })
    for drawn in any_transfer(edit rng) {
      report = Report { ..drawn, at: drawn.at + 12h * half_days }
      heard.push(report)
      trail.add(report)
    }

    (open, owed) = (Set.of(trail.drops.open.map(drop => drop.turbine())), turbines_left_on(heard))
    expect owed.has_all(open) and (open == owed or not is_in_time)
  }
}

test "old data opens no drop that was taken back, and takes nobody off a turbine" (seed: u64) {
  var rng = random.new(seed), heard = List<Report>()
  for _ in 0..rng.below(12) {
    for report in any_transfer(edit rng) {
      if not heard.any(one => one.by == report.by and one.at == report.at) { heard.push(report) }
    }
  }

  (trail, earlier) = (saved_earlier(heard), replay(heard).by_standing_reports())
  expect trail.is_ashore() == (earlier == :confirmed(:port))
  listed = Set.of(trail.after(heard).places())
  expect listed.has_all(Set.of(earlier.places()))
  expect turbines_left_on(heard).union(Set.of(earlier.places())).has_all(listed)
}

// Each reporter's lines arrive in order, but any of the three may be hours behind the others.
test "on a true day, a turbine isn't listed once both report the collection from it" (seed: u64) {
  var rng = random.new(seed)
  for _ in 0..20 {
    places = journey(12, edit rng)
    var transfers = List<List<Report>>(), minute = 0
    for step in 0..12 {
      (from, to) = (places[step], places[step + 1])
      minute += if rng.chance(0.5) { 5 } else { 60 }
      transfers.push([skipper(minute, from, to), leader(minute + rng.below(5), from, to)])
    }

    var trail = Trail(), unsent = transfers.flat_map(both => copy both)
    while rng.choice(unsent) is some(one) {
      by = one.by
      trail.add(
        unsent.remove(unsent.find_where(report => report.by == by) else panic("it has one"))
      )

      expect trail.whereabouts().places().all(place => {
        place is not :turbine(_) or visits_under_way(transfers, unsent).has(place)
      })
    }
  }
}

// The places of the visits that someone has reported, and whose end hasn't been reported by both.
fn visits_under_way(transfers: [List<Report>], unsent: [Report]) -> Set<Place> {
  var places = Set<Place>()
  for step, arrival in transfers {
    departure = transfers.get(step + 1) else []
    has_begun = (arrival + departure).any(report => not unsent.has(report))
    has_ended = departure.count(report => not unsent.has(report)) == 2
    if has_begun and not has_ended { places.add(arrival[0].to) }
  }

  places
}

// ## Drawn withdrawals

// Withdrawals as README.md describes them, with nothing forgotten.
data Model {
  // In the order of arrival, without those that were withdrawn.
  heard: List<Report> = [],
  current: List<Report> = [],
  // The pairs of reports that have agreed on a drop, unless both were withdrawn.
  drops: List<(Report, Report)> = [],
}

fn Model.hear(edit self, report: Report) {
  @heard.push(report)
  @current.retain(one => one.by != report.by or one.at != report.at)
  @current.push(report)
  for other in @current {
    if is_one_drop(report, other) { @drops.push((report, other)) }
  }
}

fn Model.withdraw(edit self, report: Report) -> Verdict {
  count = @current.size
  @current.retain(one => one.by != report.by or one.at != report.at)
  @heard.retain(one => one.by != report.by or one.at != report.at)
  @drops = @drops.filter(((a, b)) => @heard.has(a) or @heard.has(b))
  if @current.size < count { :withdrawn } else { :no_such_report }
}

// The reports of agreed drops that haven't been taken back.
fn Model.left_on_turbines(self) -> List<Report> {
  @current.filter(word => {
    side = @current.filter(one => (one.by is :leader(_)) == (word.by is :leader(_)))
    @drops.any(((a, b)) => a == word or b == word)
      and not side.any(one => one.from == word.to and one.at > word.at)
  })
}

// It's mostly a report that has been sent, which may have been replaced or withdrawn.
fn any_withdrawal(sent: [Report], edit rng: random.Rng) -> Report {
  if rng.chance(0.8) and rng.choice(sent) is some(report) { report } else { any_report(edit rng) }
}

test "it's as if a withdrawn report had never come, except for an agreed drop" (seed: u64) {
  var rng = random.new(seed), saved = saved_after([]), model = Model {}, sent = List<Report>()
  for _ in 0..50 {
    if rng.chance(0.5) {
      report = any_withdrawal(sent, edit rng)
      expect saved.withdraw(report) == model.withdraw(report)
      expect saved.trail.reasons().all(one => one.by != report.by or one.at != report.at)
    } else {
      reports = any_transfer(edit rng)
      saved.hear(reports)
      sent.extend(reports)
      for report in reports { model.hear(report) }
    }

    // Not `replay`, which shares `followed_by` with the withdrawal that this checks.
    never_came = saved_after(model.heard).trail
    expect Set.of(saved.trail.standing) == Set.of(never_came.standing)
    expect saved.trail.by_standing_reports() == never_came.by_standing_reports()
    expect Set.of(saved.trail.drops.open.map(drop => drop.turbine()))
      == Set.of(model.left_on_turbines().map(word => word.to))
  }
}

test "nothing that one side reports or withdraws takes someone off their turbine" (seed: u64) {
  var rng = random.new(seed), sent = boarding_of_both + drop_of_both
  var saved = if rng.chance(0.5) { saved_after(sent) } else { saved_with_no_history(sent) }
  if rng.chance(0.5) { saved.hear(landing_of_both) }
  is_skipper = rng.chance(0.5)
  for _ in 0..200 {
    reports = any_transfer(edit rng).filter(one => (one.by is :skipper(_)) == is_skipper)
    saved.hear(reports)
    sent.extend(reports)
    report = any_withdrawal(sent, edit rng)
    if (report.by is :skipper(_)) == is_skipper and rng.chance(0.3) { _ = saved.withdraw(report) }
    expect saved.trail.whereabouts().places().has(t1)
  }
}

// Up to two weeks of true reports, of which some may be in old data. One side may fall silent.
test "however much is forgotten, withdrawals confirm nobody in the wrong place" (seed: u64) {
  var rng = random.new(seed), sent = List<Report>(), minute = 0
  places = journey(rng.below(56), edit rng)
  silent_from = rng.below(80)
  for step in 0..places.size - 1 {
    minute += if rng.chance(0.3) { 15 } else { 360 }
    sent.extend(
      by_both(minute, places[step], places[step + 1])[..if step < silent_from { 2 } else { 1 }]
    )
  }

  old_count = rng.below(sent.size + 1)
  var saved = saved_with_no_history(sent[..old_count])
  saved.hear(sent[old_count..])

  // Mostly the latest first, since that uncovers what came before.
  var left = copy sent, untried = copy sent
  while not untried.is_empty() {
    report = untried.remove(untried.size - 1 - rng.below(min(untried.size, 3)))
    match saved.withdraw(report) {
      :withdrawn => left.retain(one => one != report)
      :no_such_report => expect not saved.trail.reasons().has(report)
      :too_old => {}
    }

    if saved.trail.whereabouts() is :confirmed(place) {
      expect saved_after(left).trail.by_standing_reports() == :confirmed(place)
    }
  }
}
