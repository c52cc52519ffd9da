// The helpers for the tests in scenes/, which has a file for each subject. They run the real main
// on a simulated network, disk and clock.
import fake_net
import tasks
import server/scenarios { move_clock, power_loss, send_sigterm, start, write_bytes }

with scenarios

// ## Starting the server

const test_skippers =
  "SKIPPERS=osprey:token-for-tests-osprey,tern:token-for-tests-tern,gull:token-for-tests-gull"

const test_settings: [Str; 6] = [
  "--listen",
  "127.0.0.1:8090",
  "COORDINATORS=shore:token-for-tests-shore",
  test_skippers,
  "LEADERS=kim:token-for-tests-kim,lee:token-for-tests-lee",
  "SCREENS=wall:token-for-tests-wall",
]

const noon = Moment.from_seconds(1_799_323_200)  // on 2027-01-07

pub const everyone: [Str; 5] = ["shore", "osprey", "tern", "kim", "wall"]

// Starts the server at noon, and signs everyone in.
pub fn with_server(scenario: fn()) {
  scenarios.run(main, settings: test_settings, () => {
    move_clock(noon - Clock.now())
    sign_everyone_in()
    scenario()
  })
}

// Starts the server at noon, with a skipper for each of that many boats, from b0 on.
pub fn with_skippers(boats: Int, scenario: fn()) {
  skippers = List.filled_by(boats, i => "b{i}:token-for-tests-b{i}").join(",")
  with_server(() => {
    send_sigterm()
    start(["{test_skippers},{skippers}"])
    sign_in_again()
    for i in 0..boats { expect sign_in("b{i}") == "OK skipper b{i}" }

    scenario()
  })
}

// Only short tokens from a public address are limited.
pub fn with_short_tokens(scenario: fn()) {
  settings = [
    "--listen",
    "0.0.0.0:8090",
    "COORDINATORS=shore:shore",
    "SKIPPERS=osprey:osprey",
    "LEADERS=kim:kim",
    "SCREENS=wall:wall",
  ]
  scenarios.run(main, settings: settings, () => {
    fake_net.at(fake_net.nth_address(1))
    scenario()
  })
}

pub fn cut_the_power() {
  power_loss()
  start([])
  sign_in_again()
}

// ## Connections

// Sends a request on the named connection, which stays open. Returns the reply, which is empty if
// there wasn't one.
pub fn send(connection: Str, request: Str) -> Text {
  write_bytes(connection, "{request}\n", 5s).bytes().utf8_lossy().trim_end()
}

// Each client's connection has the client's name.
pub fn sign_in(client: Str) -> Text { send(client, "HELLO token-for-tests-{client}") }

fn sign_everyone_in() {
  for client in everyone { expect sign_in(client).starts_with("OK ") }
}

// Each client has to find its old connection dead before it makes a new one.
pub fn sign_in_again() {
  for client in everyone { _ = write_bytes(client, "", 1s) }
  sign_everyone_in()
}

// Signs in from this task's address, which `send` doesn't use.
pub fn hello(token: Str) -> Text {
  :ok(socket) = Net.connect("127.0.0.1", 8090) else panic("the server is listening")
  var connection = listener.wrap_outgoing(socket.id(), 5s)
  {
    connection.send("HELLO {token}\n")
    connection.read_line(100).utf8_lossy()
  } catch reason {
    panic("there was no reply: {reason}")
  }
}

// ## Requests

pub fn today(clock: Str) -> Text { "2027-01-07T{clock}:00Z" }

pub fn give(commands: [Str]) {
  for command in commands { expect send("shore", command) == "OK" }
}

pub fn report(client: Str, clock: Str, transfer: Str) -> Text {
  send(client, "TRANSFER {today(clock)} {transfer}")
}

// The boat's skipper and kim give the same time.
pub fn both_report(boat: Str, clock: Str, transfer: Str) {
  for client in [boat, "kim"] { expect report(client, clock, transfer).starts_with("OK ") }
}

pub fn withdraw(client: Str, clock: Str, people: Str) -> Text {
  send(client, "WITHDRAW {today(clock)} {people}")
}

// ## Sites, and how the day begins

// What the coordinator enters. The waves are 1 m until `calm_until`, or else there's no forecast.
pub data Site {
  people: Text = "ann bob",
  turbines: List<Text> = ["t1 18520 0"],  // half an hour from port, at 20 knots
  boats: List<Text> = ["osprey 12 20 1.5", "tern 12 20 1.5"],
  calm_until: Text? = "18:00",
}

pub const small_site = Site {}

pub const site_with_t2 = Site { turbines: ["t1 18520 0", "t2 18520 1000"] }

// Seats are short. t1 is an hour from port, and t2 is three minutes beyond it.
pub const tight_site = Site {
  people: "ann bob cy dee",
  turbines: ["t1 37040 0", "t2 38892 0"],
  boats: ["osprey 3 20 1.5", "tern 2 20 1.2"],
  calm_until: none,
}

pub fn with_site(site: Site, scenario: fn()) {
  with_server(() => {
    give(["TECH {site.people}"])
    for turbine in site.turbines { give(["TURBINE {turbine}"]) }
    for boat in site.boats { give(["BOAT {boat}"]) }
    if site.calm_until is some(clock) { give(["FORECAST 1 {today(clock)}"]) }
    scenario()
  })
}

// On the tight site, osprey has left ann and bob on t1 and cy on t2, where it waits. Tern is in
// port.
pub fn with_three_dropped(scenario: fn()) {
  with_site(tight_site, () => {
    give(["FORECAST 0.8 {today("15:00")} 1.4 {today("16:00")} 2 {today("23:00")}"])
    both_report("osprey", "07:00", "port osprey ann bob cy")
    both_report("osprey", "08:00", "osprey t1 ann bob")
    both_report("osprey", "08:20", "osprey t2 cy")
    scenario()
  })
}

// Osprey is the only boat, and has two seats. It has left those people on t1, where it waits.
pub fn with_people_on_t1(people: Str, scenario: fn()) {
  with_site(Site { people: "ann bob cy dee eve", boats: ["osprey 2 20 1.5"] }, () => {
    both_report("osprey", "08:00", "osprey t1 {people}")
    scenario()
  })
}

// Both sides have reported that ann went aboard osprey at 07:00. Osprey's line named those people.
pub fn with_boarding_of(people: Str, scenario: fn()) {
  with_site(site_with_t2, () => {
    expect report("osprey", "07:00", "port osprey {people}").starts_with("OK ")
    expect report_ann("kim", "07:00", "port osprey") == "OK ann=confirmed"
    scenario()
  })
}

// The same for ann alone, and it's now 16:00.
pub fn with_ann_out(scenario: fn()) {
  with_boarding_of("ann", () => {
    move_clock(4h)
    scenario()
  })
}

// ## Reading the board

// The lines of the client's board that begin with that word.
pub fn shown(word: Str, client: Str = "wall") -> List<Text> {
  board = send(client, "SHOW")
  expect board.starts_with("BOARD ") and board.ends_with("\nEND")
  board.lines().filter(line => line.starts_with("{word} ")).map(line => copy line)
}

pub fn changes_so_far() -> Text { Text(shown("BOARD")[0].words().list()[2]) }

pub fn seats_taken() -> List<Text> { shown("BOAT").map(boat => Text(boat.words().list()[7])) }

pub fn turbines_called_at() -> List<Text> {
  shown("STOP").map(stop => Text(stop.words().list()[2])).sorted()
}

pub fn people_collected() -> Int { shown("STOP").sum(stop => stop.words().count() - 3) }

pub fn at_risk_in_high_seas() -> List<Text> {
  give(["FORECAST 1.8 {today("20:00")}"])
  shown("AT-RISK")
}

// The lines about boats, in order, with the times shortened and no deadlines or sightings.
pub fn rounds() -> List<Text> {
  send("wall", "SHOW").replace("2027-01-07T", "").replace(":00Z", "").lines().filter_map(line => {
    words = line.words().list()
    match words {
      ["BOAT", _, "begin", ..] => (words[..4] + words[6..8] + words[10..]).join(" ")
      ["BOAT" | "STOP" | "UNLOAD", ..] => Text(line)
      else => none
    }
  })
}

// The last board that a watching client has been sent.
pub fn last_board(client: Str) -> Text {
  received = write_bytes(client, "", 1s).bytes().utf8_lossy()
  expect received.ends_with("\nEND\n")
  "BOARD {received.split_text("BOARD ").last() else panic("a split has a part")}"
}

// Returns the board that they all show.
pub fn common_board() -> Text {
  boards = tasks.map(everyone, client => last_board(client))
  expect boards.all(board => board == boards[0])
  boards[0]
}

// ## Ann's day

pub fn report_ann(client: Str, clock: Str, ends: Str) -> Text {
  report(client, clock, "{ends} ann")
}

pub fn drop_ann() { both_report("osprey", "08:00", "osprey t1 ann") }

pub fn drop_and_collect_ann() {
  drop_ann()
  both_report("osprey", "15:00", "t1 osprey ann")
}

pub fn land_ann() { both_report("osprey", "15:59", "osprey port ann") }

// Osprey gives ann's drop as 08:00, and kim gives that time. Nobody collects her.
pub fn lose_ann(clock: Str) {
  both_report("osprey", "07:00", "port osprey ann")
  _ = report_ann("osprey", "08:00", "osprey t1")
  _ = report_ann("kim", clock, "osprey t1")
  expect shown("PERSON") == ["PERSON ann unconfirmed osprey t1"]
  both_report("osprey", "11:00", "osprey port ann")
}

pub fn expect_only_ann_is_aboard() {
  expect shown("COUNT") == ["COUNT 1 aboard 1 on-turbines 0 unconfirmed 0"]
  expect shown("PERSON") == ["PERSON ann confirmed osprey"]
  expect seats_taken() == ["1/12", "0/12"]
  expect shown("STOP").is_empty() and shown("REPORT").is_empty()
}

pub fn expect_ann_is_landing() {
  expect shown("COUNT") == ["COUNT 1 aboard 0 on-turbines 0 unconfirmed 1"]
  expect shown("PERSON") == ["PERSON ann unconfirmed osprey port"]
  expect shown("STOP").is_empty()
  expect shown("BOAT") is [osprey, tern]
    and osprey.starts_with("BOAT osprey begin none ")
    and osprey.contains(" seats 1/12 ")
    and tern.starts_with("BOAT tern begin none ")
  expect at_risk_in_high_seas().is_empty()
}

pub fn expect_ann_is_left_behind() {
  expect shown("COUNT") == ["COUNT 1 aboard 0 on-turbines 0 unconfirmed 1"]
  expect shown("PERSON") == ["PERSON ann unconfirmed port t1"]
  expect shown("REPORT") == [
    "REPORT ann leader kim 2027-01-07T08:00:00Z osprey t1",
    "REPORT ann skipper osprey 2027-01-07T08:00:00Z osprey t1",
    "REPORT ann leader kim 2027-01-07T15:59:00Z osprey port",
    "REPORT ann skipper osprey 2027-01-07T15:59:00Z osprey port",
  ]
  expect turbines_called_at() == ["t1"]
  expect seats_taken() == ["0/12", "0/12"]
  expect send("shore", "REMOVE ann") == "ERR not-ashore ann"
  expect at_risk_in_high_seas() == ["AT-RISK ann t1"]
}

pub fn expect_ann_is_ashore() {
  expect shown("COUNT") == ["COUNT 0 aboard 0 on-turbines 0 unconfirmed 0"]
  expect shown("STOP").is_empty()
}

// ## Osprey's trips

// Expects osprey to collect two of ann, bob, cy and dee, land them and go back for the others.
// Returns the first two.
pub fn expect_two_trips(begin: Str, leave: Str, seats_taken: Int = 0) -> Text {
  [boat, first, unload, second] = rounds() else panic("the round is {rounds()}")
  (landed, others) = (first.trim_prefix("STOP osprey t1 "), second.trim_prefix("STOP osprey t1 "))
  expect boat == "BOAT osprey begin {begin} seats {seats_taken}/2 trips 2"
  expect unload == "UNLOAD osprey leave {leave} {landed}" and landed.words().count() == 2
  expect "{landed} {others}".words().list().sorted() == ["ann", "bob", "cy", "dee"]
  expect shown("AT-RISK").is_empty()
  landed
}

// Osprey sends its position at that many minutes past 16:00. Returns the boat's lines.
pub fn osprey_is_at(minutes: Int, east: Int) -> List<Text> {
  at = noon + 4h + 1m * minutes
  move_clock(at - Clock.now())
  expect send("osprey", "POSITION {at} {east} 0") == "OK"
  expect shown("AT-RISK").is_empty()
  rounds()
}
