import random
import ./board
import ./plan { Plan }
import ./screen
import ./site { Abilities, Boat, Point }

const noon = Moment.from_seconds(1_799_323_200)  // on 2027-01-07

// Gives a command, and returns its reply. Like the store, it discards a change that's refused.
fn State.give(edit self, caller: Caller, line: Str) -> Text {
  var draft = copy self
  reply = {
    :command(command) = protocol.parse(line) else panic("that isn't a command")
    run(edit draft, caller, command, noon)
  } catch refusal {
    return refusal.reply()
  }

  self = draft
  reply
}

fn small_site() -> State {
  var state = State()
  lines = [
    "TECH ann bob",
    "TURBINE t1 20000 0",
    "TURBINE t2 21000 0",
    "BOAT osprey 12 20 1.5",
    "BOAT tern 4 25 1.25",
  ]
  for line in lines { expect state.give(:coordinator, line) == "OK" }
  state
}

test "entering a turbine or a boat again corrects it" {
  var state = small_site()
  expect state.give(:coordinator, "TURBINE T1 -5 7") == "OK"
  expect state.turbines.get("t1") == Point { east: -5, north: 7 }

  expect state.give(:coordinator, "SERVICE tern out") == "OK"
  expect state.give(:coordinator, "BOAT tern 6 10 2") == "OK"
  expect state.boats.get("tern") is some(Boat { abilities, is_in_service: false, .. })
    and abilities == Abilities { seats: 6, knots: 10, max_wave: 2 }
}

test "a name stands for one place" {
  var state = small_site()
  expect state.give(:coordinator, "TURBINE tern 0 0") == "ERR name-taken tern"
  expect state.give(:coordinator, "TURBINE port 0 0") == "ERR name-taken port"
  expect state.give(:coordinator, "BOAT t1 12 20 1.5") == "ERR name-taken t1"
  expect state.give(:coordinator, "BOAT port 12 20 1.5") == "ERR name-taken port"
}

test "a bad word is named in the refusal" {
  var state = small_site()
  expect state.give(:coordinator, "TURBINE t3 1000001 0") == "ERR bad position"
  expect state.give(:coordinator, "TURBINE t3 0") == "ERR usage TURBINE name east north"
  expect state.give(:coordinator, "BOAT gull 0 20 1.5") == "ERR bad seats"
  expect state.give(:coordinator, "BOAT gull 12 0 1.5") == "ERR bad knots"
  expect state.give(:coordinator, "BOAT gull 12 20 {each("-1", "150", "high")}")
    == "ERR bad wave-height"
  expect state.give(:coordinator, "SERVICE gull out") == "ERR unknown gull"
}

test "a boat has one trip until it's allowed up to four, and keeps that number" {
  var state = small_site()
  expect state.boats.get("tern")?.trips == 1

  trips = each(1..=4)
  for line in ["TRIPS Tern {trips}", "BOAT tern 6 10 2", "SERVICE tern out", "SERVICE tern in"] {
    expect state.give(:coordinator, line) == "OK"
    expect state.boats.get("tern")?.trips == trips and state.boats.get("osprey")?.trips == 1
  }
}

test "trips are from one to four, and for a known boat" {
  var state = small_site()
  expect state.give(:coordinator, "TRIPS osprey {each("0", "5", "-1", "1.5", "two")}")
    == "ERR bad trips"
  expect state.give(:coordinator, "TRIPS nobody 2") == "ERR unknown nobody"
  expect state.give(:coordinator, "TRIPS t1 2") == "ERR unknown t1"
  expect state.give(:coordinator, "TRIPS osprey") == "ERR usage TRIPS boat n"
}

test "only the coordinator describes the site" {
  var state = small_site()
  caller = each(Caller.skipper("tern"), Caller.leader("kim"), Caller.screen)
  line =
    each("TURBINE t3 0 0", "BOAT tern 99 20 1.5", "SERVICE tern out", "TRIPS tern 2", "REMOVE ann")
  expect state.give(caller, line) == "ERR forbidden"
}

const osprey = Caller.skipper("osprey")
const kim = Caller.leader("kim")

test "the reply to a transfer says what became of each person's report" {
  var state = small_site()
  expect state.give(osprey, "TRANSFER 2027-01-07T07:00:00Z port osprey ann bob")
    == "OK ann=unconfirmed bob=unconfirmed"
  expect state.give(kim, "TRANSFER 2027-01-07T08:01:00+01:00 port osprey Ann") == "OK ann=confirmed"

  // This device has the wrong date, and its owner needs to know that the report counted for
  // nothing.
  expect state.give(kim, "TRANSFER 2027-01-06T08:00:00Z osprey t1 ann") == "OK ann=outdated"
}

test "only a team leader or the boat's own skipper reports a transfer" {
  var state = small_site()
  caller = each(Caller.skipper("tern"), Caller.coordinator, Caller.screen)
  expect state.give(caller, "TRANSFER 2027-01-07T07:00:00Z port osprey ann") == "ERR forbidden"
}

test "a transfer is between a known boat and a turbine or the port, and has already happened" {
  var state = small_site()
  ends = each("t1 t2", "port t1", "osprey tern", "osprey osprey")
  expect state.give(kim, "TRANSFER 2027-01-07T07:00:00Z {ends} ann") == "ERR bad transfer"
  expect state.give(kim, "TRANSFER 2027-01-07T07:00:00Z osprey t9 ann") == "ERR unknown t9"
  expect state.give(kim, "TRANSFER 2027-01-07T07:00:00Z osprey t1 anne") == "ERR unknown anne"
  expect state.give(kim, "TRANSFER 07:00 osprey t1 ann") == "ERR bad time"
  expect state.give(kim, "TRANSFER 2027-01-07T12:05:01Z osprey t1 ann") == "ERR in-future"
  expect state.give(kim, "TRANSFER 2027-01-07T12:05:00Z osprey t1 ann") == "OK ann=unconfirmed"
}

test "someone who has left port stays on the roster until both sides have them back" {
  var state = small_site()
  _ = state.give(osprey, "TRANSFER 2027-01-07T07:00:00Z port osprey ann")
  expect state.give(:coordinator, "TECH ann") == "OK"
  expect state.give(:coordinator, "REMOVE ann") == "ERR not-ashore ann"
  _ = state.give(osprey, "TRANSFER 2027-01-07T11:00:00Z osprey port ann")
  expect state.give(:coordinator, "REMOVE ann") == "ERR not-ashore ann"
  _ = state.give(kim, "TRANSFER 2027-01-07T11:00:00Z osprey port ann")
  expect state.give(:coordinator, "REMOVE ann") == "OK"
  expect state.give(:coordinator, "REMOVE ann") == "ERR unknown ann"
}

test "a withdrawal is read and refused as a transfer is" {
  var state = small_site()
  _ = state.give(kim, "TRANSFER 2027-01-07T07:00:00Z port osprey ann")
  expect state.give(:screen, "WITHDRAW 2027-01-07T07:00:00Z ann") == "ERR forbidden"
  expect state.give(kim, "WITHDRAW") == "ERR usage WITHDRAW time name..."
  expect state.give(kim, "WITHDRAW 2027-01-07T07:00:00Z ann b!") == "ERR bad name"
  expect state.give(kim, "WITHDRAW 2027-01-07T12:05:01Z ann") == "ERR in-future"
  expect state.give(:leader(each("lee", "osprey")), "WITHDRAW 2027-01-07T07:00:00Z ann")
    == "OK ann=none"
  expect state.give(kim, "WITHDRAW 2027-01-07T08:00:00+01:00 bob Ann ann")
    == "OK bob=none ann=withdrawn ann=none"
}

// Three people share most lines, so their histories are filed at different times.
test "withdrawing a line leaves everyone as they were before it, on any day" (seed: u64) {
  var rng = random.new(seed), state = small_site()
  expect state.give(:coordinator, "TECH cy") == "OK"
  transfers = ["port osprey", "osprey t1", "t1 osprey", "osprey t2", "t2 osprey", "osprey port"]
  for step in 0..80 {
    at = noon - 1h * (80 - step)
    people = ["ann", "bob", "cy"].filter(_ => rng.chance(0.8)).join(" ")
    (before, ends) = (state.accounts(), transfers[rng.below(transfers.size)])
    callers = [osprey, kim].filter(_ => rng.chance(0.8))
    for caller in callers { _ = state.give(caller, "TRANSFER {at} {ends} {people}") }
    if rng.chance(0.2) {
      for caller in callers { _ = state.give(caller, "WITHDRAW {at} ann bob cy") }
      expect state.accounts() == before
    }
  }
}

// Where each person may be, and why.
fn State.accounts(self) -> List<(trail.Whereabouts, Set<Report>)> {
  @situation().roster.map(person => (person.trail.whereabouts(), Set.of(person.trail.reasons())))
}

// The words of each REPORT line.
fn State.report_lines(self) -> List<List<Text>> {
  lines = screen.lines(board.make(@situation(), noon, Plan {}), 0)
  lines
    .filter(line => line.starts_with("REPORT "))
    .map(line => line.words().map(word => Text(word)))
}

test "however a time was written, a REPORT line gives one that withdraws its report" (seed: u64) {
  var rng = random.new(seed), state = small_site()
  for _ in 0..8 {
    digits = List.filled_by(rng.below(10), _ => ["0", "0", "5", "9"][rng.below(4)]).join("")
    fraction = if digits.is_empty() { "" } else { ".{digits}" }
    at = "2027-01-07T0{rng.below(3)}:00:59{fraction}{["Z", "+01:00", "-02:30"][rng.below(3)]}"
    ends = ["port osprey", "osprey t1", "t1 osprey"][rng.below(3)]
    expect state.give([osprey, kim][rng.below(2)], "TRANSFER {at} {ends} ann").starts_with("OK ")
  }

  while rng.choice(state.report_lines()) is some(words) {
    caller = if words[2] == "skipper" { osprey } else { kim }
    expect state.give(caller, "WITHDRAW {words[4]} ann") == "OK ann=withdrawn"
    expect not state.report_lines().has(words)
  }
}

test "someone who leaves the roster and joins it again has no reports to withdraw" {
  var state = small_site()
  for caller in [osprey, kim] {
    _ = state.give(caller, "TRANSFER 2027-01-07T11:00:00Z osprey port ann")
  }

  for line in ["REMOVE ann", "TECH ann"] { expect state.give(:coordinator, line) == "OK" }
  expect state.give(kim, "WITHDRAW 2027-01-07T11:00:00Z ann") == "OK ann=none"
}

test "a forecast replaces the one before, and only the coordinator enters it" {
  var state = small_site()
  expect state.give(:coordinator, "FORECAST 2 2027-01-07T20:00:00Z") == "OK"
  expect state.give(:coordinator, "FORECAST 0.8 2027-01-07T14:00:00Z 1.6 2027-01-07T18:00:00Z")
    == "OK"
  expect state.give(each(osprey, kim, :screen), "FORECAST 0 2027-01-07T20:00:00Z")
    == "ERR forbidden"
  expect state.forecast.deadline(1.5, noon) == noon + 2h
}

test "a forecast is in order, and ends within the next sixteen days" {
  var state = small_site()
  expect state.give(:coordinator, each("FORECAST", "FORECAST 1")).starts_with("ERR usage")
  expect state.give(:coordinator, "FORECAST 1 2027-01-07T14:00:00Z 2 2027-01-07T14:00:00Z")
    == "ERR bad order"
  expect state.give(:coordinator, "FORECAST 1 {each("2026", "2028")}-01-07T14:00:00Z")
    == "ERR bad forecast-end"
}

test "a boat is where its skipper's latest transfer or position puts it" {
  var state = small_site()
  expect state.boats.get("osprey")?.position == site.port_position

  _ = state.give(osprey, "TRANSFER 2027-01-07T08:00:00Z osprey t1 ann")
  _ = state.give(kim, "TRANSFER 2027-01-07T08:30:00Z osprey t2 bob")
  expect state.give(osprey, "POSITION 2027-01-07T07:30:00Z 9000 0") == "OK"
  expect state.boats.get("osprey")?.position == Point { east: 20_000, north: 0 }

  expect state.give(osprey, "POSITION 2027-01-07T09:00:00Z 500 -20") == "OK"
  expect state.boats.get("osprey")?.position == Point { east: 500, north: -20 }

  expect state.give(osprey, "POSITION 2027-01-07T13:00:00Z 0 0") == "ERR in-future"
  expect state.give(kim, "POSITION 2027-01-07T09:00:00Z 0 0") == "ERR forbidden"
}

// Few positions and times, so that places often coincide and reports are often late or tied.
test "whatever is corrected, a boat is where its skipper's latest report puts it" (seed: u64) {
  var rng = random.new(seed), state = small_site()
  var east_of: Map<Text, Int> = Map.of_pairs([("port", 0), ("t1", 20_000), ("t2", 21_000)])
  var latest: Map<Text, (Int, Text)> =
    Map.of_pairs([("osprey", (0, "port")), ("tern", (0, "port"))])
  for step in 0..40 {
    (boat, hour, east) = (["osprey", "tern"][rng.below(2)], step / 8 + rng.below(3), rng.below(3))
    var place: Text = ["t1", "t2", "port"][rng.below(3)]
    if place != "port" and rng.chance(0.5) {
      expect state.give(:coordinator, "TURBINE {place} {east} 0") == "OK"
      east_of[place] = east
    } else {
      at = "2027-01-07T0{hour}:00:00Z"
      var line = if rng.chance(0.5) {
        "TRANSFER {at} {boat} {place} ann"
      } else {
        "TRANSFER {at} {place} {boat} ann"
      }

      if rng.chance(0.3) {
        line = "POSITION {at} {east} 0"
        place = "open sea {step}"
        east_of[place] = east
      }

      expect state.give(:skipper(boat), line).starts_with("OK")
      if latest.get(boat) is some((last, _)) and last <= hour { latest[boat] = (hour, place) }
    }

    for name, (_, last_place) in latest {
      expect state.situation().boats.get(name)?.position.east == east_of.get(last_place)
    }
  }
}

test "a skipper whose token is named after a turbine can't report for another boat" {
  var state = small_site()
  expect state.give(:skipper("t1"), "TRANSFER 2027-01-07T08:00:00Z osprey t1 ann")
    == "ERR unknown t1"
}

// Words for each part of a command, with the ends of their ranges and some that are wrong.
fn odd_word(part: Str, edit rng: random.Rng) -> Text {
  choices = match part {
    "place" => "port osprey tern t1 t2 t3 é"
    "name" => "ann bob cy"
    "time" =>
      "0000-01-01T00:00:00Z 2027-01-07T11:59:59.9Z 2027-01-23T12:00:00Z 9999-12-31T23:59:59Z"
    "metres" => "0 -1000000 1000000 -9223372036854775808"
    "number" => "1 60 0 99999999999999999999"
    "height" => "0 1.5 30 1.555"
    "trips" => "0 1 2 4 5"
    "in" => "in out"
    else => part
  }

  words = choices.words().list()
  words[rng.below(words.size)]
}

test "whatever commands are given, the board can be made and lists all whom it counts" (seed: u64) {
  forms = [
    "TECH name",
    "REMOVE name",
    "TURBINE place metres metres",
    "BOAT place number number height",
    "SERVICE place in",
    "TRIPS place trips",
    "FORECAST height time",
    "POSITION time metres metres",
    "TRANSFER time place place name name",
    "WITHDRAW time name name",
  ]
  var rng = random.new(seed), state = small_site(), earlier = Plan {}
  for _ in 0..3 {
    for _ in 0..60 {
      line = forms[rng.below(forms.size)].words().list().map(part => odd_word(part, edit rng))
      for caller in [Caller.coordinator, osprey, kim] {
        if rng.chance(0.7) { _ = state.give(caller, line.join(" ")) }
      }
    }

    made = board.make(state.situation(), noon, earlier)
    expect screen.join(screen.lines(made, 0)).count("\nPERSON ") == made.count.people.size
    earlier = made.plan
  }
}
