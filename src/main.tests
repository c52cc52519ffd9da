// These tests run the real main on a simulated network, disk and clock.
import fake_net
import tasks
import server/scenarios {
  move_clock, checkpoint, power_loss, send_sigterm, start, stored_rows, wait, write_bytes,
}

with scenarios

const test_skippers =
  "SKIPPERS=osprey:token-for-tests-osprey,tern:token-for-tests-tern,gull:token-for-tests-gull"

const test_settings: [Str; 6] = [
  "--listen",
  "127.0.0.1:8090",
  "COORDINATORS=shore:token-for-tests-shore",
  test_skippers,
  "LEADERS=kim:token-for-tests-kim,lee:token-for-tests-lee",
  "SCREENS=wall:token-for-tests-wall",
]

const noon = Moment.from_seconds(1_799_323_200)  // on 2027-01-07

// Starts the server at noon, and signs everyone in.
fn with_server(scenario: fn()) {
  scenarios.run(main, settings: test_settings, () => {
    move_clock(noon - Clock.now())
    sign_everyone_in()
    scenario()
  })
}

// Each client's connection has the client's name.
fn sign_in(client: Str) -> Text { send(client, "HELLO token-for-tests-{client}") }

fn sign_everyone_in() {
  for client in everyone { expect sign_in(client).starts_with("OK ") }
}

// Sends a request on the named connection, which stays open. Returns the reply, which is empty if
// there wasn't one.
fn send(connection: Str, request: Str) -> Text {
  write_bytes(connection, "{request}\n", 5s).bytes().utf8_lossy().trim_end()
}

test "the roster has each name once, and survives a power cut" {
  with_server(() => {
    expect send("shore", "TECH ann bob Ann") == "OK"
    expect send("shore", "TECH cy d!") == "ERR bad name"
    cut_the_power()
    expect stored_rows("roster").size == 2
  })
}

test "a line that isn't a command closes the connection, and the lines after it aren't run" {
  with_server(() => {
    reply = write_bytes("shore", "EHLO\nTECH ann\n", 1s)
    expect reply.bytes() == "ERR unknown-command\n"
    expect reply.is_closed()
    expect stored_rows("roster").is_empty()
  })
}

test "a command in lower case or an empty line closes the connection, and a spare word doesn't" {
  with_site(small_site, () => {
    expect send("wall", "SHOW now") == "ERR usage SHOW"
    expect send("wall", "WATCH now") == "ERR usage WATCH"
    expect shown("COUNT") == ["COUNT 0 aboard 0 on-turbines 0 unconfirmed 0"]

    reply = write_bytes("wall", each("show\n", "\n"), 1s)
    expect reply.bytes() == "ERR unknown-command\n" and reply.is_closed()
  })
}

test "a name, and a boat's seats, speed and waves, may be at their limits and no further" {
  with_site(small_site, () => {
    expect send("shore", "TECH {"a".repeat(32)}") == "OK"
    expect send("shore", "TECH {"a".repeat(33)}") == "ERR bad name"
    expect send("shore", "BOAT auk 200 60 30") == "OK"
    expect send("shore", "BOAT auk 201 60 30") == "ERR bad seats"
    expect send("shore", "BOAT auk 200 61 30") == "ERR bad knots"
    expect send("shore", "BOAT auk 200 60 30.01") == "ERR bad wave-height"
  })
}

test "a shutdown doesn't wait for an idle client" {
  with_server(() => {
    expect send("shore", "TECH ann") == "OK"
    since = checkpoint()
    send_sigterm()
    expect since.exit_codes() == [0]
    expect checkpoint().at - since.at < 1000
  })
}

test "a token says who the client is" {
  with_server(() => {
    expect send("a", "HELLO token-for-tests-tern") == "OK skipper tern"
    expect send("b", "HELLO token-for-tests-kim") == "OK leader kim"
    expect send("c", "HELLO token-for-tests-shore") == "OK coordinator"
    expect send("d", "HELLO token-for-tests-wall") == "OK screen"
  })
}

test "nothing is done without a valid token" {
  with_server(() => {
    for first_line in ["HELLO guess", "HELLO", "TECH bob", ""] {
      reply = write_bytes("stranger {first_line}", "{first_line}\nTECH ann\n", 1s)
      expect reply.bytes() == "ERR denied\n"
      expect reply.is_closed()
    }

    expect stored_rows("roster").is_empty()
  })
}

// Only short tokens from a public address are limited.
fn with_short_tokens(scenario: fn()) {
  settings = [
    "--listen",
    "0.0.0.0:8090",
    "COORDINATORS=shore:shore",
    "SKIPPERS=osprey:osprey",
    "LEADERS=kim:kim",
    "SCREENS=wall:wall",
  ]
  scenarios.run(main, settings: settings, () => {
    fake_net.at(fake_net.nth_address(1))
    scenario()
  })
}

// Signs in from this task's address, which `send` doesn't use.
fn hello(token: Str) -> Text {
  :ok(socket) = Net.connect("127.0.0.1", 8090) else panic("the server is listening")
  var connection = listener.wrap_outgoing(socket.id(), 5s)
  {
    connection.send("HELLO {token}\n")
    connection.read_line(100).utf8_lossy()
  } catch reason {
    panic("there was no reply: {reason}")
  }
}

test "a right token never counts as a wrong guess" {
  token = each("osprey", "kim", "shore", "wall")
  with_short_tokens(() => {
    for _ in 0..40 { expect hello(token).starts_with("OK ") }
  })
}

test "an address gets thirty wrong guesses" {
  with_short_tokens(() => {
    for _ in 0..30 { expect hello("guess") == "ERR denied" }
    expect hello("guess") == "ERR try-later"
  })
}

test "only the coordinator keeps the roster" {
  with_server(() => {
    for client in ["osprey", "kim", "wall"] { expect send(client, "TECH ann") == "ERR forbidden" }
  })
}

test "the server won't start with a token that works for both sides, or with a bad name" {
  with_server(() => {
    send_sigterm()
    since = checkpoint()
    start([each("LEADERS=kim:token-for-tests-tern", "SKIPPERS=Osprey:token-for-tests-osprey")])
    expect since.exit_codes() == [2]
  })
}

// ## The head count

// What the coordinator enters. The waves are 1 m until `calm_until`, or else there's no forecast.
data Site {
  people: Text = "ann bob",
  turbines: List<Text> = ["t1 18520 0"],  // half an hour from port, at 20 knots
  boats: List<Text> = ["osprey 12 20 1.5", "tern 12 20 1.5"],
  calm_until: Text? = "18:00",
}

const small_site = Site {}
const site_with_t2 = Site { turbines: ["t1 18520 0", "t2 18520 1000"] }

// Seats are short. t1 is an hour from port, and t2 is three minutes beyond it.
const tight_site = Site {
  people: "ann bob cy dee",
  turbines: ["t1 37040 0", "t2 38892 0"],
  boats: ["osprey 3 20 1.5", "tern 2 20 1.2"],
  calm_until: none,
}

fn with_site(site: Site, scenario: fn()) {
  with_server(() => {
    give(["TECH {site.people}"])
    for turbine in site.turbines { give(["TURBINE {turbine}"]) }
    for boat in site.boats { give(["BOAT {boat}"]) }
    if site.calm_until is some(clock) { give(["FORECAST 1 {today(clock)}"]) }
    scenario()
  })
}

// On the tight site, osprey has left ann and bob on t1 and cy on t2, where it waits. Tern is in
// port.
fn with_three_dropped(scenario: fn()) {
  with_site(tight_site, () => {
    give(["FORECAST 0.8 {today("15:00")} 1.4 {today("16:00")} 2 {today("23:00")}"])
    both_report("osprey", "07:00", "port osprey ann bob cy")
    both_report("osprey", "08:00", "osprey t1 ann bob")
    both_report("osprey", "08:20", "osprey t2 cy")
    scenario()
  })
}

// Osprey is the only boat, and has two seats. It has left those people on t1, where it waits.
fn with_people_on_t1(people: Str, scenario: fn()) {
  with_site(Site { people: "ann bob cy dee eve", boats: ["osprey 2 20 1.5"] }, () => {
    both_report("osprey", "08:00", "osprey t1 {people}")
    scenario()
  })
}

// Both sides have reported that ann went aboard osprey at 07:00. Osprey's line named those people.
fn with_boarding_of(people: Str, scenario: fn()) {
  with_site(site_with_t2, () => {
    expect report("osprey", "07:00", "port osprey {people}").starts_with("OK ")
    expect report_ann("kim", "07:00", "port osprey") == "OK ann=confirmed"
    scenario()
  })
}

// The same for ann alone, and it's now 16:00.
fn with_ann_out(scenario: fn()) {
  with_boarding_of("ann", () => {
    move_clock(4h)
    scenario()
  })
}

fn today(clock: Str) -> Text { "2027-01-07T{clock}:00Z" }

// The lines of the client's board that begin with that word.
fn shown(word: Str, client: Str = "wall") -> List<Text> {
  board = send(client, "SHOW")
  expect board.starts_with("BOARD ") and board.ends_with("\nEND")
  board.lines().filter(line => line.starts_with("{word} ")).map(line => copy line)
}

fn report(client: Str, clock: Str, transfer: Str) -> Text {
  send(client, "TRANSFER {today(clock)} {transfer}")
}

// The boat's skipper and kim give the same time.
fn both_report(boat: Str, clock: Str, transfer: Str) {
  for client in [boat, "kim"] { expect report(client, clock, transfer).starts_with("OK ") }
}

test "everyone is counted once, from leaving port until both sides have them back" {
  with_site(tight_site, () => {
    expect shown("COUNT") == ["COUNT 0 aboard 0 on-turbines 0 unconfirmed 0"]

    both_report("osprey", "07:00", "port osprey ann bob cy")
    both_report("osprey", "08:00", "osprey t1 ann")
    _ = report("osprey", "08:20", "osprey t2 bob")
    _ = report("kim", "08:21", "osprey t1 bob")
    expect shown("COUNT") == ["COUNT 3 aboard 1 on-turbines 1 unconfirmed 1"]
    expect shown("PERSON") == [
      "PERSON ann confirmed t1",
      "PERSON bob unconfirmed osprey t1 t2",
      "PERSON cy confirmed osprey",
    ]
    expect shown("REPORT") == [
      "REPORT bob skipper osprey 2027-01-07T08:20:00Z osprey t2",
      "REPORT bob leader kim 2027-01-07T08:21:00Z osprey t1",
    ]

    _ = report("osprey", "11:00", "osprey port cy")
    expect shown("COUNT") == ["COUNT 3 aboard 0 on-turbines 1 unconfirmed 2"]
    _ = report("kim", "11:00", "osprey port cy")
    expect shown("COUNT") == ["COUNT 2 aboard 0 on-turbines 1 unconfirmed 1"]
  })
}

test "a transfer that's refused for one name is refused for all" {
  with_site(tight_site, () => {
    expect report("kim", "07:00", "port osprey ann zed") == "ERR unknown zed"
    expect shown("PERSON").is_empty()
  })
}

test "a skipper whose boat hasn't been entered can report nothing" {
  with_site(small_site, () => {
    expect sign_in("gull") == "OK skipper gull"
    expect send("gull", "POSITION {today("12:00")} 0 0") == "ERR unknown gull"
    expect report_ann("gull", "07:00", "port gull") == "ERR unknown gull"
    expect shown("COUNT") == ["COUNT 0 aboard 0 on-turbines 0 unconfirmed 0"]
  })
}

test "a REPORT line gives its time in UTC, down to a microsecond" {
  with_site(small_site, () => {
    _ = send("osprey", "TRANSFER 2027-01-07T08:00:00.1+01:00 port osprey ann")
    _ = send("osprey", "TRANSFER 2027-01-07T07:00:00.123456789Z port osprey bob")
    expect shown("REPORT") == [
      "REPORT ann skipper osprey 2027-01-07T07:00:00.100Z port osprey",
      "REPORT bob skipper osprey 2027-01-07T07:00:00.123456Z port osprey",
    ]
  })
}

test "reports that arrive at once are all heard" {
  with_site(tight_site, () => {
    reports = [("osprey", "osprey ann bob"), ("tern", "tern bob"), ("kim", "osprey ann bob")]
    _ = simulate(only: [], () => tasks.map(reports, ((client, rest)) => {
      report(client, "07:00", "port {rest}")
    }))

    expect shown("PERSON")
      == ["PERSON ann confirmed osprey", "PERSON bob unconfirmed osprey port tern"]
  })
}

// This runs many times, with a crash, a power cut, a full disk or a failed sync at each step.
test "whatever fails, a report is kept whole or not at all, and kept if it got OK" {
  with_site(tight_site, () => {
    line = "TRANSFER {today("07:00")} port osprey ann bob"
    reply = simulate(() => send("kim", line))

    expect send("new", "HELLO token-for-tests-kim") == "OK leader kim"
    counted = shown("PERSON", "new").size
    expect counted == 2 or (counted == 0 and not reply.starts_with("OK"))

    expect send("new", line) == "OK ann=unconfirmed bob=unconfirmed"
    expect shown("REPORT", "new").size == 2
  })
}

// Reports that arrive together may share a write to the disk.
test "whatever fails while several report at once, each OK is kept through a power cut" {
  with_site(tight_site, () => {
    reports = [("osprey", "osprey ann"), ("tern", "tern bob"), ("kim", "osprey ann")]
    replies = simulate(() => tasks.map(reports, ((client, rest)) => {
      report(client, "07:00", "port {rest}")
    }))

    cut_the_power()
    board = send("wall", "SHOW")
    is_agreed = board.contains("\nPERSON ann confirmed osprey\n")
    is_kept = [
      is_agreed or board.contains("\nREPORT ann skipper osprey "),
      board.contains("\nREPORT bob skipper tern "),
      is_agreed or board.contains("\nREPORT ann leader kim "),
    ]
    for i, reply in replies { expect is_kept[i] or not reply.starts_with("OK") }
  })
}

// ## The plan

test "the board says when each boat must begin, and follows the forecast" {
  with_three_dropped(() => {
    expect shown("WAVES") == ["WAVES 0.80"]
    expect shown("AT-RISK").is_empty()

    // It takes 5 + 2 minutes at t2, 3 to sail and 5 + 4 at t1, and the margin is 15.
    expect shown("BOAT") == [
      "BOAT osprey begin 2027-01-07T15:26:00Z deadline 2027-01-07T16:00:00Z seats 0/3 seen 2027-01-07T08:20:00Z",
      "BOAT tern begin none deadline 2027-01-07T15:00:00Z seats 0/2 seen never",
    ]
    expect shown("STOP") == ["STOP osprey t2 cy", "STOP osprey t1 ann bob"]

    give(["FORECAST 1.3 {today("12:30")} 2 {today("23:00")}"])
    expect shown("BOAT")[0]
      == "BOAT osprey begin now deadline 2027-01-07T12:30:00Z seats 0/3 seen 2027-01-07T08:20:00Z"
    expect shown("AT-RISK").is_empty()

    give(["FORECAST 1.3 {today("12:14")} 2 {today("23:00")}"])
    expect shown("STOP") == ["STOP osprey t1 ann bob"]
    expect shown("AT-RISK") == ["AT-RISK cy t2"]
  })
}

test "a forecast's past heights are ignored, and it has to end within the next sixteen days" {
  with_site(small_site, () => {
    expect send("shore", "FORECAST 3 {today("11:00")} 1 {today("17:00")}") == "OK"
    expect shown("WAVES") == ["WAVES 1.00"]
    expect shown("BOAT")[0].starts_with("BOAT osprey begin none deadline {today("17:00")} ")

    expect send("shore", "FORECAST 1 2027-01-23T11:59:00Z") == "OK"
    expect send("shore", "FORECAST 1 2027-01-23T12:01:00Z") == "ERR bad forecast-end"
    expect send("shore", "FORECAST 1 {today("11:59")}") == "ERR bad forecast-end"
  })
}

test "a seat is kept for someone who may be aboard, and another boat takes the rest" {
  with_three_dropped(() => {
    _ = report("kim", "07:00", "port osprey dee")
    expect shown("BOAT")[0].contains(" seats 1/3 ")

    // The routes are within minutes of each other whoever tern takes, so that choice is left open.
    boat_for_each_person = shown("STOP").flat_map(stop => {
      words = stop.words().list()
      words[3..].map(_ => Text(words[1]))
    })

    expect boat_for_each_person == ["osprey", "osprey", "tern"]
    expect shown("AT-RISK").is_empty()
  })
}

test "when a boat breaks down, whoever the others have no seat for is named" {
  with_three_dropped(() => {
    give(["SERVICE osprey out"])
    expect shown("BOAT").has("BOAT osprey out-of-service")
    expect shown("STOP") == ["STOP tern t1 ann bob"]
    expect shown("AT-RISK") == ["AT-RISK cy t2"]
  })
}

test "correcting the turbine where a boat waits corrects its round" {
  with_three_dropped(() => {
    give(["SERVICE tern out"])
    give(["FORECAST 1.3 {today("12:30")} 2 {today("23:00")}"])

    // Osprey waits at t2, which is really an hour from t1. So it's too late for ann and bob.
    give(["TURBINE t2 37040 37040"])
    expect shown("AT-RISK") == ["AT-RISK ann t1", "AT-RISK bob t1"]
    expect shown("STOP") == ["STOP osprey t2 cy"]
  })
}

test "with no forecast, everyone who may be on a turbine is named" {
  with_site(tight_site, () => {
    _ = report("osprey", "08:00", "osprey t1 ann")
    _ = report("kim", "08:00", "osprey t2 ann")
    expect shown("WAVES") == ["WAVES unknown"]
    expect shown("AT-RISK") == ["AT-RISK ann t1", "AT-RISK ann t2"]
  })
}

test "a boat in service shows its trips if it has several, even after a power cut" {
  with_three_dropped(() => {
    before = shown("BOAT")
    give(["TRIPS tern 3"])
    cut_the_power()
    expect shown("BOAT") == [before[0], "{before[1]} trips 3"]

    give(["TRIPS tern 1"])
    expect shown("BOAT") == before

    give(["TRIPS tern 2", "SERVICE tern out"])
    expect shown("BOAT") == [before[0], "BOAT tern out-of-service"]
  })
}

// ## Several trips

fn give(commands: [Str]) {
  for command in commands { expect send("shore", command) == "OK" }
}

// The lines about boats, in order, with the times shortened and no deadlines or sightings.
fn rounds() -> List<Text> {
  send("wall", "SHOW").replace("2027-01-07T", "").replace(":00Z", "").lines().filter_map(line => {
    words = line.words().list()
    match words {
      ["BOAT", _, "begin", ..] => (words[..4] + words[6..8] + words[10..]).join(" ")
      ["BOAT" | "STOP" | "UNLOAD", ..] => Text(line)
      else => none
    }
  })
}

// Expects osprey to collect two of ann, bob, cy and dee, land them and go back for the others.
// Returns the first two.
fn expect_two_trips(begin: Str, leave: Str, seats_taken: Int = 0) -> Text {
  [boat, first, unload, second] = rounds() else panic("the round is {rounds()}")
  (landed, others) = (first.trim_prefix("STOP osprey t1 "), second.trim_prefix("STOP osprey t1 "))
  expect boat == "BOAT osprey begin {begin} seats {seats_taken}/2 trips 2"
  expect unload == "UNLOAD osprey leave {leave} {landed}" and landed.words().count() == 2
  expect "{landed} {others}".words().list().sorted() == ["ann", "bob", "cy", "dee"]
  expect shown("AT-RISK").is_empty()
  landed
}

test "a second trip collects those who had no seat, for as long as it's allowed" {
  with_people_on_t1("ann bob cy dee", () => {
    expect shown("AT-RISK").size == 2 and rounds()[0] == "BOAT osprey begin 17:36 seats 0/2"
    people = shown("PERSON")

    give(["TRIPS osprey 2"])
    _ = expect_two_trips("16:17", "17:06")
    expect shown("COUNT") == ["COUNT 4 aboard 0 on-turbines 4 unconfirmed 0"]
    expect shown("PERSON") == people

    give(["BOAT osprey 2 20 1.5"])
    _ = expect_two_trips("16:17", "17:06")
    give(["SERVICE osprey out"])
    expect rounds() == ["BOAT osprey out-of-service"]
    give(["SERVICE osprey in"])
    _ = expect_two_trips("16:17", "17:06")
    cut_the_power()
    _ = expect_two_trips("16:17", "17:06")

    give(["TRIPS osprey 1"])
    expect shown("AT-RISK").size == 2 and shown("UNLOAD").is_empty()
  })
}

test "a second trip collects only as many as there's time for" {
  with_people_on_t1("ann bob cy dee", () => {
    give(["TRIPS osprey 2", "FORECAST 1.0 {today("13:30")}"])
    _ = expect_two_trips("now", "12:36")
    give(["FORECAST 1.0 {today("13:27")}"])
    expect shown("AT-RISK").size == 1 and shown("UNLOAD").size == 1
    give(["FORECAST 1.0 {today("13:20")}"])
    expect shown("AT-RISK").size == 2 and shown("UNLOAD").is_empty()
  })
}

test "someone who may be aboard already is called for on the first trip, and landed" {
  with_people_on_t1("ann bob dee", () => {
    both_report("osprey", "07:00", "port osprey cy")
    _ = report("osprey", "08:00", "osprey t1 cy")
    give(["TRIPS osprey 2"])
    expect expect_two_trips("16:17", "17:06", seats_taken: 1).contains("cy")
  })
}

test "a boat with more people than seats begins by putting in" {
  with_people_on_t1("dee", () => {
    both_report("osprey", "07:00", "port osprey ann bob cy")
    expect shown("AT-RISK") == ["AT-RISK dee t1"]
    give(["TRIPS osprey 2"])
    expect shown("AT-RISK").is_empty()
    expect rounds() == [
      "BOAT osprey begin 16:28 seats 3/2 trips 2",
      "UNLOAD osprey leave 17:08 ann bob cy",
      "STOP osprey t1 dee",
    ]

    // In port, with less than the margin to spare.
    expect send("osprey", "POSITION {today("12:00")} 0 0") == "OK"
    give(["FORECAST 1.0 {today("12:50")}"])
    expect rounds()[..2]
      == ["BOAT osprey begin now seats 3/2 trips 2", "UNLOAD osprey leave now ann bob cy"]
  })
}

test "no boat puts in if one trip each will do, even though a slow boat then begins earlier" {
  with_people_on_t1("ann bob cy dee", () => {
    give(["TRIPS osprey 2"])
    _ = expect_two_trips("16:17", "17:06")
    give(["BOAT tern 2 5 1.5"])
    expect rounds() is [osprey, first, tern, second]
      and osprey == "BOAT osprey begin 17:36 seats 0/2 trips 2"
      and tern == "BOAT tern begin 15:36 seats 0/2"
      and [first, second].all(stop => stop.starts_with("STOP ") and stop.words().count() == 5)
    give(["SERVICE tern out"])
    expect rounds()[0] == "BOAT osprey begin 16:17 seats 0/2 trips 2"
    expect rounds()[2].starts_with("UNLOAD osprey leave 17:06 ")
  })
}

test "a boat makes as many of its trips as it needs" {
  with_people_on_t1("ann bob cy dee eve", () => {
    give(["TRIPS osprey 2"])
    expect shown("AT-RISK").size == 1
    for trips in [3, 4] {
      give(["TRIPS osprey {trips}"])
      expect shown("AT-RISK").is_empty() and shown("UNLOAD").size == 2
      expect rounds()[0] == "BOAT osprey begin 15:00 seats 0/2 trips {trips}"
    }

    for trips in [0, 5] {
      expect send("shore", "TRIPS osprey {trips}") == "ERR bad trips"
    }

    expect send("shore", "TRIPS nobody 2") == "ERR unknown nobody"
    expect send("osprey", "TRIPS osprey 2") == "ERR forbidden"
  })
}

// Osprey sends its position at that many minutes past 16:00. Returns the boat's lines.
fn osprey_is_at(minutes: Int, east: Int) -> List<Text> {
  at = noon + 4h + 1m * minutes
  move_clock(at - Clock.now())
  expect send("osprey", "POSITION {at} {east} 0") == "OK"
  expect shown("AT-RISK").is_empty()
  rounds()
}

test "the plan holds while a boat follows it, through the landing and into the next trip" {
  sides = if each(false, true) { ["osprey", "kim"] } else { ["kim", "osprey"] }
  with_people_on_t1("ann bob cy dee", () => {
    give(["TRIPS osprey 2"])
    landed = expect_two_trips("16:17", "17:06")
    [_, first, unload, second] = rounds() else panic("there are two trips")
    for minute in 17..=26 {
      expect osprey_is_at(minute, 18_520)[1..] == [first, unload, second]
    }

    _ = report(sides[0], "16:26", "t1 osprey {landed}")
    expect expect_two_trips("now", "17:06", seats_taken: 2) == landed
    _ = report(sides[1], "16:26", "t1 osprey {landed}")
    for minute in 27..=65 {
      lines = osprey_is_at(minute, 18_520 * max(56 - minute, 0) / 30)
      expect lines[0].ends_with(" seats 2/2 trips 2") and lines[1..] == [unload, second]
    }

    in_port = osprey_is_at(66, 0)
    expect in_port
      == ["BOAT osprey begin now seats 2/2 trips 2", "UNLOAD osprey leave now {landed}", second]
    _ = report(sides[0], "17:06", "osprey port {landed}")
    expect rounds() == in_port
    expect shown("AT-RISK").is_empty()
    _ = report(sides[1], "17:06", "osprey port {landed}")
    expect shown("COUNT") == ["COUNT 2 aboard 0 on-turbines 2 unconfirmed 0"]
    for minute in 67..=105 {
      lines = osprey_is_at(minute, 18_520 * min(minute - 66, 30) / 30)
      expect lines[0].ends_with(" seats 0/2 trips 2") and lines[1..] == [second]
    }
  })
}

test "when one of four full boats breaks down, one more trip collects its twelve" {
  with_server(() => {
    boats = ["gull", "osprey", "tern"]
    give(["FORECAST 1.0 {today("18:00")}"])
    for boat in boats { give(["BOAT {boat} 12 22 1.5"]) }
    for t in 0..16 {
      team = "a{t} b{t} c{t}"
      give(["TECH {team}", "TURBINE t{t} {35_000 + t % 4 * 1_000} {t / 4 * 1_000}"])
      both_report("osprey", "08:00", "osprey t{t} {team}")
    }

    expect sign_in("gull") == "OK skipper gull"
    for boat in boats {
      expect send(boat, "POSITION {today("12:00")} 35000 0") == "OK"
    }

    expect shown("AT-RISK").size == 12

    for boat in boats { give(["TRIPS {boat} 2"]) }
    expect shown("AT-RISK").is_empty()
    expect shown("UNLOAD") is [unload] and unload.words().count() == 4 + 12
  })
}

// ## A plain plan

// Starts the server at noon, with a skipper for each of that many boats, from b0 on.
fn with_skippers(boats: Int, scenario: fn()) {
  skippers = List.filled_by(boats, i => "b{i}:token-for-tests-b{i}").join(",")
  with_server(() => {
    send_sigterm()
    start(["{test_skippers},{skippers}"])
    sign_in_again()
    for i in 0..boats { expect sign_in("b{i}") == "OK skipper b{i}" }

    scenario()
  })
}

fn people_collected() -> Int { shown("STOP").sum(stop => stop.words().count() - 3) }

test "nobody is named when each boat can go back along its own row" {
  set_time_limit(120s)
  (boats, minutes) = each((4, 50), (20, 50), (20, 60))
  with_skippers(boats, () => {
    for i in 0..boats {
      give(["BOAT b{i} 12 20 1.5"])
      for j in 0..4 {
        team = "p{i}-{j}-0 p{i}-{j}-1 p{i}-{j}-2"
        give(["TECH {team}", "TURBINE w{i}-{j} {20_000 + 1_000 * j} {1_000 * i}"])
        both_report("b{i}", "08:{(15 * j).zero_pad(2)}", "b{i} w{i}-{j} {team}")
      }
    }

    give(["FORECAST 1.0 {Clock.now() + 1m * minutes}"])
    expect shown("AT-RISK").is_empty() and people_collected() == 12 * boats
    cut_the_power()
    expect shown("AT-RISK").is_empty() and people_collected() == 12 * boats
  })
}

test "nobody is left on a turbine so that someone who is named anyway has a seat" {
  with_server(() => {
    team = List.filled_by(12, i => "b{i + 1}").sorted().join(" ")
    give(["TECH {team} a1 a2 a3", "TURBINE t1 19000 0", "TURBINE t2 20000 0"])
    give(["TURBINE t9 20000 60000", "BOAT osprey 12 20 1.5", "BOAT tern 12 20 1.5"])
    boat = each("osprey", "tern")
    both_report(boat, "08:00", "{boat} t2 {team}")
    expect send("osprey", "POSITION {today("08:00")} 20000 0") == "OK"
    _ = report("tern", "08:00", "tern t1 a1 a2 a3")
    _ = report("kim", "08:00", "tern t9 a1 a2 a3")
    give(["SERVICE tern out", "FORECAST 1 {today("13:30")}"])
    if each(false, true) { cut_the_power() }
    expect shown("STOP") == ["STOP osprey t2 {team}"]
    expect shown("AT-RISK")
      == ["a1", "a2", "a3"].flat_map(name => ["t1", "t9"].map(at => "AT-RISK {name} {at}"))
  })
}

test "a boat that can reach nobody leaves the other rounds as they were" {
  with_skippers(4, () => {
    for i in 0..4 {
      give(["BOAT b{i} 24 20 1.5"])
      for j in 0..3 {
        team = "p{i}{j}-0 p{i}{j}-1"
        give(["TECH {team}", "TURBINE w{i}{j} {100_000 + 1_000 * j} {4_000 * i}"])
        both_report("b{i}", "08:{j}0", "b{i} w{i}{j} {team}")
      }
    }

    give(["FORECAST 1 {today("15:00")} 2 {today("17:00")}"])
    own_rounds = List
      .filled_by(4, i => {
        stops: List<Text> = [2, 1, 0].map(j => "STOP b{i} w{i}{j} p{i}{j}-0 p{i}{j}-1")
        ["BOAT b{i} begin 14:14 seats 0/24"] + stops
      })
      .join([])
    expect rounds() == own_rounds

    give(["BOAT auk 24 10 2.5"])
    expect rounds() == ["BOAT auk begin none seats 0/24"] + own_rounds
    cut_the_power()
    expect rounds() == ["BOAT auk begin none seats 0/24"] + own_rounds
  })
}

// ## When one side reports before the other

fn drop_ann() { both_report("osprey", "08:00", "osprey t1 ann") }

fn drop_and_collect_ann() {
  drop_ann()
  both_report("osprey", "15:00", "t1 osprey ann")
}

fn report_ann(client: Str, clock: Str, ends: Str) -> Text { report(client, clock, "{ends} ann") }

fn turbines_called_at() -> List<Text> {
  shown("STOP").map(stop => Text(stop.words().list()[2])).sorted()
}

fn at_risk_in_high_seas() -> List<Text> {
  give(["FORECAST 1.8 {today("20:00")}"])
  shown("AT-RISK")
}

fn cut_the_power() {
  power_loss()
  start([])
  sign_in_again()
}

// Each client has to find its old connection dead before it makes a new one.
fn sign_in_again() {
  for client in everyone { _ = write_bytes(client, "", 1s) }
  sign_everyone_in()
}

fn expect_ann_is_landing() {
  expect shown("COUNT") == ["COUNT 1 aboard 0 on-turbines 0 unconfirmed 1"]
  expect shown("PERSON") == ["PERSON ann unconfirmed osprey port"]
  expect shown("STOP").is_empty()
  expect shown("BOAT") is [osprey, tern]
    and osprey.starts_with("BOAT osprey begin none ")
    and osprey.contains(" seats 1/12 ")
    and tern.starts_with("BOAT tern begin none ")
  expect at_risk_in_high_seas().is_empty()
}

test "someone who was collected isn't fetched or named when one side reports the landing" {
  with_ann_out(() => {
    drop_and_collect_ann()
    expect report_ann(each("osprey", "kim"), "15:59", "osprey port") == "OK ann=unconfirmed"
    if each(false, true) { cut_the_power() }
    expect_ann_is_landing()
  })
}

test "the landing may be reported before the collection is" {
  with_ann_out(() => {
    drop_ann()
    expect report_ann("osprey", "15:59", "osprey port") == "OK ann=unconfirmed"
    expect report_ann("osprey", "15:00", "t1 osprey") == "OK ann=outdated"
    expect report_ann("kim", "15:00", "t1 osprey") == "OK ann=unconfirmed"
    expect shown("REPORT") == [
      "REPORT ann leader kim 2027-01-07T15:00:00Z t1 osprey",
      "REPORT ann skipper osprey 2027-01-07T15:59:00Z osprey port",
    ]
    expect_ann_is_landing()
  })
}

test "someone who is taken on to a second turbine is called for only there" {
  with_ann_out(() => {
    drop_and_collect_ann()
    for (clock, ends) in [("15:10", "osprey t2"), ("15:40", "t2 osprey")] {
      expect report_ann("osprey", clock, ends) == "OK ann=unconfirmed"
      expect shown("PERSON") == ["PERSON ann unconfirmed osprey t2"]
      expect turbines_called_at() == ["t2"]
    }
  })
}

test "someone who is being dropped off isn't still in port" {
  with_ann_out(() => {
    _ = report_ann("osprey", "08:00", "osprey t1")
    expect shown("PERSON") == ["PERSON ann unconfirmed osprey t1"]
  })
}

test "no seat is kept on the boat that both sides say someone left" {
  with_ann_out(() => {
    drop_ann()
    _ = report_ann("kim", "15:59", "t1 tern")
    expect shown("PERSON") == ["PERSON ann unconfirmed t1 tern"]
    expect shown("BOAT") is [osprey, tern]
      and osprey.contains(" seats 0/12 ")
      and tern.contains(" seats 1/12 ")
    expect turbines_called_at() == ["t1"]
  })
}

test "a report that may correct the collection brings its turbine back" {
  with_ann_out(() => {
    drop_and_collect_ann()
    _ = report_ann("osprey", each("15:01", "15:00"), "t2 osprey")
    expect shown("PERSON") == ["PERSON ann unconfirmed osprey t1 t2"]
    expect turbines_called_at() == ["t1", "t2"]
  })
}

test "the skipper's word alone doesn't take someone off a turbine" {
  with_ann_out(() => {
    drop_ann()
    _ = report_ann("osprey", "15:00", "t1 osprey")
    _ = report_ann("osprey", "15:59", "osprey port")
    expect shown("PERSON") == ["PERSON ann unconfirmed osprey port t1"]
    expect turbines_called_at() == ["t1"]
    expect at_risk_in_high_seas() == ["AT-RISK ann t1"]
  })
}

// ## When nobody reports collecting someone

fn land_ann() { both_report("osprey", "15:59", "osprey port ann") }

fn seats_taken() -> List<Text> { shown("BOAT").map(boat => Text(boat.words().list()[7])) }

fn expect_ann_is_ashore() {
  expect shown("COUNT") == ["COUNT 0 aboard 0 on-turbines 0 unconfirmed 0"]
  expect shown("STOP").is_empty()
}

fn expect_ann_is_left_behind() {
  expect shown("COUNT") == ["COUNT 1 aboard 0 on-turbines 0 unconfirmed 1"]
  expect shown("PERSON") == ["PERSON ann unconfirmed port t1"]
  expect shown("REPORT") == [
    "REPORT ann leader kim 2027-01-07T08:00:00Z osprey t1",
    "REPORT ann skipper osprey 2027-01-07T08:00:00Z osprey t1",
    "REPORT ann leader kim 2027-01-07T15:59:00Z osprey port",
    "REPORT ann skipper osprey 2027-01-07T15:59:00Z osprey port",
  ]
  expect turbines_called_at() == ["t1"]
  expect seats_taken() == ["0/12", "0/12"]
  expect send("shore", "REMOVE ann") == "ERR not-ashore ann"
  expect at_risk_in_high_seas() == ["AT-RISK ann t1"]
}

test "someone whom nobody collected stays in the count when both sides land them" {
  with_ann_out(() => {
    drop_ann()
    _ = report_ann("osprey", "15:59", "osprey port")
    expect report_ann("kim", "15:59", "osprey port") == "OK ann=unconfirmed"
    if each(false, true) { cut_the_power() }
    expect_ann_is_left_behind()
  })
}

test "a drop is open even if it's reported after the landing" {
  with_site(site_with_t2, () => {
    move_clock(4h)
    transfers = [("07:00", "port osprey"), ("08:00", "osprey t1"), ("15:59", "osprey port")]
    for (clock, ends) in reverse transfers {
      for client in ["kim", "osprey"] { _ = report_ann(client, clock, ends) }
    }

    expect_ann_is_left_behind()
  })
}

test "a drop is open when its reports and the landing's all arrive at once" {
  with_ann_out(() => {
    reports = [("08:00", "osprey t1"), ("15:59", "osprey port")]
    _ = simulate(only: [], () => tasks.map(["osprey", "kim"], client => {
      for (clock, ends) in reports { _ = report_ann(client, clock, ends) }
    }))

    expect_ann_is_left_behind()
  })
}

test "someone whom nobody collected is called for when each side lands them from another boat" {
  with_ann_out(() => {
    drop_ann()
    _ = report_ann("osprey", "15:59", "osprey port")
    _ = report_ann("kim", "15:59", "tern port")
    expect shown("PERSON") == ["PERSON ann unconfirmed osprey port t1 tern"]
    expect turbines_called_at() == ["t1"]
  })
}

test "late reports of the collection close a drop, and repeating the drop doesn't reopen it" {
  with_ann_out(() => {
    drop_ann()
    land_ann()
    expect report_ann("osprey", "15:00", "t1 osprey") == "OK ann=outdated"
    expect shown("PERSON") == ["PERSON ann unconfirmed port t1"]
    expect report_ann("kim", "15:00", "t1 osprey") == "OK ann=outdated"
    expect_ann_is_ashore()
    if each(false, true) { cut_the_power() }
    drop_ann()
    expect_ann_is_ashore()
    expect send("shore", "REMOVE ann") == "OK"
  })
}

test "a mistaken drop is corrected by both sides, at the time that they gave for it" {
  with_ann_out(() => {
    drop_ann()
    both_report("osprey", "09:00", "osprey t2 ann")
    for client in ["osprey", "kim"] {
      expect shown("PERSON") == ["PERSON ann unconfirmed t1 t2"]
      expect turbines_called_at() == ["t1", "t2"]
      _ = report_ann(client, "08:00", "osprey t2")
    }

    expect shown("PERSON") == ["PERSON ann confirmed t2"]
    expect turbines_called_at() == ["t2"]
  })
}

test "a collection from another turbine leaves a drop open, even if it replaces the right one" {
  with_ann_out(() => {
    if each(false, true) { drop_and_collect_ann() } else { drop_ann() }
    both_report("osprey", "15:00", "t2 osprey ann")
    expect shown("PERSON") == ["PERSON ann unconfirmed osprey t1"]
    expect seats_taken() == ["1/12", "0/12"]
    expect turbines_called_at() == ["t1"]
  })
}

test "a drop stays open through twenty more transfers" {
  with_ann_out(() => {
    drop_ann()
    for step in 0..20 {
      clock = "{(9 + step / 4).zero_pad(2)}:{(step % 4 * 15).zero_pad(2)}"
      both_report(
        "osprey",
        clock,
        if step % 2 == 0 { "osprey port ann" } else { "port osprey ann" },
      )
    }

    expect shown("PERSON") == ["PERSON ann unconfirmed osprey t1"]
    both_report("osprey", "15:00", "t1 osprey ann")
    expect shown("PERSON") == ["PERSON ann confirmed osprey"]
  })
}

test "the two sides needn't name the same boat to close a drop" {
  with_ann_out(() => {
    drop_ann()
    _ = report_ann("osprey", "15:00", "t1 osprey")
    _ = report_ann("kim", "15:00", "t1 tern")
    land_ann()
    expect_ann_is_ashore()
  })
}

test "a drop that was never agreed is cleared by an agreed landing" {
  with_ann_out(() => {
    _ = report_ann("osprey", "08:00", "osprey t1")
    land_ann()
    expect_ann_is_ashore()
  })
}

// ## When the two sides' clocks differ

// Osprey gives ann's drop as 08:00, and kim gives that time. Nobody collects her.
fn lose_ann(clock: Str) {
  both_report("osprey", "07:00", "port osprey ann")
  _ = report_ann("osprey", "08:00", "osprey t1")
  _ = report_ann("kim", clock, "osprey t1")
  expect shown("PERSON") == ["PERSON ann unconfirmed osprey t1"]
  both_report("osprey", "11:00", "osprey port ann")
}

test "a drop is open if the two sides give times that are up to 90 minutes apart" {
  with_site(small_site, () => {
    lose_ann(each("08:11", "09:30"))
    if each(false, true) { cut_the_power() }
    expect shown("COUNT") == ["COUNT 1 aboard 0 on-turbines 0 unconfirmed 1"]
    expect shown("PERSON") == ["PERSON ann unconfirmed port t1"] and turbines_called_at() == ["t1"]
    expect seats_taken() == ["0/12", "0/12"]
    expect send("shore", "REMOVE ann") == "ERR not-ashore ann"

    _ = report_ann("osprey", "10:00", "t1 osprey")
    expect shown("PERSON") == ["PERSON ann unconfirmed port t1"]
    _ = report_ann("kim", "10:00", "t1 osprey")
    expect_ann_is_ashore()
  })
}

test "a drop whose times are further apart is cleared by an agreed landing" {
  with_site(small_site, () => {
    lose_ann("09:31")
    expect_ann_is_ashore()
  })
}

test "no seat is kept on the boat that dropped someone, when another collects them at once" {
  with_site(small_site, () => {
    expect sign_in("lee") == "OK leader lee"
    for (client, clock) in [("osprey", "10:02"), ("kim", "10:04")] {
      _ = report_ann(client, clock, "osprey t1")
    }

    for (client, clock) in [("tern", "10:04"), ("lee", "10:05")] {
      _ = report_ann(client, clock, "t1 tern")
    }

    if each(false, true) { cut_the_power() }
    expect shown("PERSON") == ["PERSON ann unconfirmed t1 tern"]
    expect seats_taken() == ["0/12", "1/12"]
  })
}

// ## Withdrawals

fn withdraw(client: Str, clock: Str, people: Str) -> Text {
  send(client, "WITHDRAW {today(clock)} {people}")
}

fn expect_only_ann_is_aboard() {
  expect shown("COUNT") == ["COUNT 1 aboard 1 on-turbines 0 unconfirmed 0"]
  expect shown("PERSON") == ["PERSON ann confirmed osprey"]
  expect seats_taken() == ["1/12", "0/12"]
  expect shown("STOP").is_empty() and shown("REPORT").is_empty()
}

test "someone who was reported aboard by mistake is ashore once that's withdrawn" {
  with_boarding_of("ann bob", () => {
    expect shown("COUNT") == ["COUNT 2 aboard 1 on-turbines 0 unconfirmed 1"]
    expect seats_taken() == ["2/12", "0/12"]
    expect withdraw("osprey", "07:00", "bob") == "OK bob=withdrawn"
    expect_only_ann_is_aboard()
    cut_the_power()
    expect_only_ann_is_aboard()
    expect send("shore", "REMOVE bob") == "OK"
  })
}

test "a withdrawal is safe to send twice, and a report that follows it counts" {
  with_boarding_of("ann bob", () => {
    expect withdraw("osprey", "07:00", "bob") == "OK bob=withdrawn"
    expect withdraw("osprey", "07:00", "bob") == "OK bob=none"
    expect_only_ann_is_aboard()
    expect report("osprey", "07:00", "port osprey bob") == "OK bob=unconfirmed"
    expect shown("PERSON").has("PERSON bob unconfirmed osprey port")
  })
}

test "withdrawing a report with the wrong time lets the right one count" {
  with_boarding_of("ann", () => {
    _ = report_ann("kim", "08:00", "osprey t1")
    _ = report_ann("osprey", "10:00", "osprey t1")
    expect report_ann("osprey", "08:00", "osprey t1") == "OK ann=outdated"
    if each(false, true) { cut_the_power() }
    expect withdraw("osprey", "10:00", "ann bob") == "OK ann=withdrawn bob=none"
    expect shown("PERSON") == ["PERSON ann confirmed t1"]
    expect seats_taken() == ["0/12", "0/12"]
  })
}

test "withdrawing a drop that one side reported takes away its stop" {
  with_boarding_of("ann", () => {
    _ = report_ann("kim", "08:00", "osprey t2")
    expect shown("PERSON") == ["PERSON ann unconfirmed osprey t2"]
      and turbines_called_at() == ["t2"]
    expect withdraw("kim", "08:00", "ann") == "OK ann=withdrawn"
    expect_only_ann_is_aboard()
  })
}

test "withdrawing a collection frees its seat, and leaves the boat where it was seen" {
  with_boarding_of("ann", () => {
    drop_ann()
    _ = report_ann("tern", "09:00", "t1 tern")
    expect shown("PERSON") == ["PERSON ann unconfirmed t1 tern"]
    expect withdraw("tern", "09:00", "ann") == "OK ann=withdrawn"
    expect shown("PERSON") == ["PERSON ann confirmed t1"] and turbines_called_at() == ["t1"]
    expect shown("BOAT")[1].ends_with(" seats 0/12 seen {today("09:00")}")
  })
}

test "a withdrawn transfer can hide that someone is at risk, until the boat sends its position" {
  with_site(small_site, () => {
    give(["FORECAST 1 {today("12:25")}"])
    drop_ann()
    give(["SERVICE osprey out"])
    expect shown("AT-RISK") == ["AT-RISK ann t1"]

    _ = report_ann("tern", "11:55", "t1 tern")
    expect withdraw("tern", "11:55", "ann") == "OK ann=withdrawn"
    expect shown("AT-RISK").is_empty() and shown("STOP") == ["STOP tern t1 ann"]

    expect send("tern", "POSITION {today("12:00")} 0 0") == "OK"
    expect shown("AT-RISK") == ["AT-RISK ann t1"] and shown("STOP").is_empty()
  })
}

test "someone who was on another boat's landing list is aboard again once both withdraw that" {
  with_site(small_site, () => {
    both_report("osprey", "07:00", "port osprey ann")
    _ = report_ann("tern", "11:00", "tern port")
    expect report_ann("kim", "11:00", "tern port") == "OK ann=confirmed"
    expect_ann_is_ashore()
    expect seats_taken() == ["0/12", "0/12"]

    expect withdraw("kim", "11:00", "ann") == "OK ann=withdrawn"
    expect shown("PERSON") == ["PERSON ann unconfirmed osprey port tern"]
    expect withdraw("tern", "11:00", "ann") == "OK ann=withdrawn"
    expect_only_ann_is_aboard()
  })
}

test "only its sender withdraws a report, by its exact time, in a line with nothing wrong" {
  with_boarding_of("ann bob", () => {
    for (client, clock) in [("kim", "07:00"), ("tern", "07:00"), ("osprey", "07:01")] {
      expect withdraw(client, clock, "bob") == "OK bob=none"
    }

    expect withdraw("osprey", "07:00", "bob nobody") == "ERR unknown nobody"
    expect send("osprey", "WITHDRAW soon bob") == "ERR bad time"
    expect send("osprey", "WITHDRAW {today("07:00")}") == "ERR usage WITHDRAW time name..."
    expect withdraw("shore", "07:00", "bob") == "ERR forbidden"
    expect shown("PERSON").has("PERSON bob unconfirmed osprey port")
  })
}

test "someone who landed yesterday is ashore again once today's slip is withdrawn" {
  with_boarding_of("ann", () => {
    for (clock, ends) in [("07:00", "port osprey"), ("17:00", "osprey port")] {
      for client in ["osprey", "kim"] {
        expect send(client, "TRANSFER 2027-01-06T{clock}:00Z {ends} bob").starts_with("OK ")
      }
    }

    _ = report("osprey", "07:00", "port osprey ann bob")
    expect shown("COUNT") == ["COUNT 2 aboard 1 on-turbines 0 unconfirmed 1"]
    expect withdraw("osprey", "07:00", "bob") == "OK bob=withdrawn"
    expect_only_ann_is_aboard()
  })
}

test "someone whom both sides left on a turbine is called for until both withdraw the drop" {
  with_ann_out(() => {
    drop_ann()
    land_ann()
    expect withdraw("osprey", "08:00", "ann") == "OK ann=withdrawn"
    if each(false, true) { cut_the_power() }
    expect shown("PERSON") == ["PERSON ann unconfirmed port t1"] and turbines_called_at() == ["t1"]
    expect shown("REPORT") == [
      "REPORT ann leader kim 2027-01-07T08:00:00Z osprey t1",
      "REPORT ann leader kim 2027-01-07T15:59:00Z osprey port",
      "REPORT ann skipper osprey 2027-01-07T15:59:00Z osprey port",
    ]

    expect withdraw("kim", "08:00", "ann") == "OK ann=withdrawn"
    expect_ann_is_ashore()
  })
}

test "the time on a REPORT line withdraws or corrects a report that has a fraction of a second" {
  with_site(small_site, () => {
    at = "2027-01-07T07:00:00.{each("125", "750")}Z"
    _ = send("osprey", "TRANSFER {at} port osprey bob")
    if each(false, true) { cut_the_power() }
    expect shown("REPORT") == ["REPORT bob skipper osprey {at} port osprey"]
    expect shown("BOAT")[0].ends_with(" seen {today("07:00")}")
    expect send("osprey", "WITHDRAW {at} bob") == "OK bob=withdrawn"
    expect shown("PERSON").is_empty()

    _ = send("osprey", "TRANSFER {at} port osprey bob")
    _ = report_ann("osprey", "07:00", "port osprey")
    _ = send("osprey", "TRANSFER {at} osprey t1 bob")
    expect shown("REPORT") == [
      "REPORT ann skipper osprey 2027-01-07T07:00:00Z port osprey",
      "REPORT bob skipper osprey {at} osprey t1",
    ]
  })
}

test "an old report that has to stay gets too-old, and one that isn't held gets none" {
  with_site(small_site, () => {
    expect sign_in("lee") == "OK leader lee"
    both_report("osprey", "07:00", "port osprey ann")
    for minute in 0..70 {
      _ = report_ann("lee", "0{1 + minute / 60}:{(minute % 60).zero_pad(2)}", "port tern")
    }

    for by_osprey in ["withdrawn", "none"] {
      expect withdraw("osprey", "07:00", "ann bob") == "OK ann={by_osprey} bob=none"
      before = shown("REPORT")
      expect withdraw("kim", "07:00", "ann bob") == "OK ann=too-old bob=none"
      expect shown("REPORT") == before
      expect before.has("REPORT ann leader kim {today("07:00")} port osprey")
    }

    expect withdraw("kim", "07:01", "ann") == "OK ann=none"
  })
}

test "whatever fails while several withdraw and report at once, each OK survives a power cut" {
  with_boarding_of("ann bob", () => {
    _ = report_ann("kim", "08:00", "osprey t2")
    lines = [
      ("osprey", "WITHDRAW {today("07:00")} ann bob"),
      ("kim", "WITHDRAW {today("08:00")} ann"),
      ("tern", "TRANSFER {today("07:00")} port tern bob"),
    ]
    replies = simulate(() => tasks.map(lines, ((client, line)) => send(client, line)))

    cut_the_power()
    board = send("osprey", "SHOW")
    is_kept = [
      not board.contains("\nREPORT bob skipper osprey "),
      not board.contains(" t2"),
      board.contains("\nREPORT bob skipper tern "),
    ]
    for i, reply in replies { expect is_kept[i] or not reply.starts_with("OK") }

    // The line was saved for both people, or for neither.
    outcome = if is_kept[0] { "none" } else { "withdrawn" }
    expect send("osprey", lines[0].1) == "OK ann={outcome} bob={outcome}"
  })
}

// ## Screens

const everyone: [Str; 5] = ["shore", "osprey", "tern", "kim", "wall"]

// The last board that a watching client has been sent.
fn last_board(client: Str) -> Text {
  received = write_bytes(client, "", 1s).bytes().utf8_lossy()
  expect received.ends_with("\nEND\n")
  "BOARD {received.split_text("BOARD ").last() else panic("a split has a part")}"
}

// Returns the board that they all show.
fn common_board() -> Text {
  boards = tasks.map(everyone, client => last_board(client))
  expect boards.all(board => board == boards[0])
  boards[0]
}

test "after changes from several clients at once, every screen has the same board, with them all" {
  with_three_dropped(() => {
    for client in everyone { expect send(client, "WATCH").starts_with("OK\nBOARD ") }

    changes = [
      ("shore", "FORECAST 1.3 {today("12:14")} 2 {today("23:00")}"),
      ("kim", "TRANSFER {today("11:50")} port tern dee"),
      ("tern", "POSITION {today("11:55")} 1000 0"),
    ]
    _ = simulate(only: [], () => tasks.map(changes, ((client, line)) => send(client, line)))
    wait(11s)
    board = common_board()
    expect board.contains("\nAT-RISK cy t2\n")
      and board.contains("\nPERSON dee unconfirmed port tern\n")
  })
}

test "a change reaches a screen within a second" {
  with_three_dropped(() => {
    _ = send("wall", "WATCH")
    give(["SERVICE osprey out"])
    wait(500ms)
    expect last_board("wall").contains("\nAT-RISK cy t2\n")
  })
}

test "if no boat sets off, time alone names people on every screen" {
  with_three_dropped(() => {
    for client in everyone { _ = send(client, "WATCH") }

    move_clock(3h + 40m)
    wait(11s)
    last_call = common_board()
    expect last_call.contains("\nBOAT osprey begin now ") and not last_call.contains("AT-RISK")

    move_clock(20m)
    wait(11s)
    expect common_board().contains("\nAT-RISK ann t1\nAT-RISK bob t1\nAT-RISK cy t2\n")
  })
}

test "a screen that has stopped reading holds up nobody else" {
  with_three_dropped(() => {
    crowd = List.filled_by(200, i => "technician-{i}").join(" ")
    give(["TECH {crowd}"])
    _ = send("tern", "WATCH")
    for minute in 10..20 {
      _ = report("kim", "09:{minute}", "tern t1 {crowd}")
      wait(1s)
    }

    expect shown("COUNT") == ["COUNT 203 aboard 0 on-turbines 3 unconfirmed 200"]
  })
}

fn changes_so_far() -> Text { Text(shown("BOARD")[0].words().list()[2]) }

test "the number on BOARD counts each OK and no refusal, and survives a restart" {
  with_site(small_site, () => {
    expect changes_so_far() == "5"
    expect send("shore", "REMOVE cy") == "ERR unknown cy"
    expect changes_so_far() == "5"
    expect withdraw("kim", "07:00", "bob") == "OK bob=none"
    expect changes_so_far() == "6"

    send_sigterm()
    start([])
    sign_in_again()
    expect changes_so_far() == "6"
  })
}

test "the board is the same after a power cut" {
  with_three_dropped(() => {
    _ = report("kim", "11:00", "t2 osprey cy")
    (_, before) = send("wall", "SHOW").cut('\n')
    cut_the_power()
    expect send("wall", "SHOW").cut('\n').1 == before
  })
}
