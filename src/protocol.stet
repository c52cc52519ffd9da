// Parses a line into a request. README.md describes the protocol.
import time
import ./forecast { Forecast, Period }
import ./name { Name }
import ./refusal { Refusal }
import ./site { Abilities, Coordinate, Knots, Metres, Point, Seats, Trips, WaveHeight }

pub data Transfer { at: Moment, from: Name, to: Name, people: List<Name> }

pub type Request = show | watch | command(Command)

pub type Command =
  | add_technicians(List<Name>)
  | remove_technician(Name)
  | set_turbine(Name, Point)
  | set_boat(Name, Abilities)
  | set_service(boat: Name, is_in_service: Bool)
  | set_trips(boat: Name, trips: Trips)
  | set_forecast(Forecast)
  | transfer(Transfer)
  | withdraw(at: Moment, people: List<Name>)
  | position(at: Moment, point: Point)

// Returns the token in a connection's first line.
pub fn parse_hello(line: [u8]) -> Text {
  text = line.utf8() else fail Refusal.denied
  ["HELLO", token] = text.words().list() else fail Refusal.denied
  token
}

pub fn parse(line: [u8]) -> Request {
  text = line.utf8() else fail Refusal.unknown_command
  words = text.words().list()
  match words {
    [] => fail Refusal.unknown_command
    ["SHOW"] => :show
    ["WATCH"] => :watch
    ["SHOW" | "WATCH", ..] => fail Refusal.usage(words[0])
    [verb, ..] => :command(parse_command(verb, words[1..]))
  }
}

fn parse_command(verb: Str, arguments: [Str]) -> Command {
  match verb {
    "TECH" => {
      if arguments.is_empty() { fail Refusal.usage("TECH name...") }
      :add_technicians(arguments.map(word => parse_name(word)))
    }
    "REMOVE" => {
      [name] = arguments else fail Refusal.usage("REMOVE name")
      :remove_technician(parse_name(name))
    }
    "TURBINE" => {
      [name, east, north] = arguments else fail Refusal.usage("TURBINE name east north")
      :set_turbine(parse_name(name), parse_point(east, north))
    }
    "BOAT" => {
      [name, seats, knots, max_wave] =
        arguments else fail Refusal.usage("BOAT name seats knots max-wave")
      :set_boat(parse_name(name), Abilities {
        seats: Seats.of(parse_number(seats, "seats")) else fail Refusal.bad_value("seats"),
        knots: Knots.of(parse_number(knots, "knots")) else fail Refusal.bad_value("knots"),
        max_wave: parse_wave_height(max_wave),
      })
    }
    "SERVICE" => match arguments {
      [boat, "in"] => :set_service(parse_name(boat), true)
      [boat, "out"] => :set_service(parse_name(boat), false)
      else => fail Refusal.usage("SERVICE boat in|out")
    }
    "TRIPS" => {
      [boat, trips] = arguments else fail Refusal.usage("TRIPS boat n")
      :set_trips(
        parse_name(boat),
        Trips.of(parse_number(trips, "trips")) else fail Refusal.bad_value("trips"),
      )
    }
    "FORECAST" => :set_forecast(parse_forecast(arguments))
    "TRANSFER" => {
      [at, from, to, _, ..] = arguments else fail Refusal.usage("TRANSFER time from to name...")
      :transfer(Transfer {
        at: parse_time(at),
        from: parse_name(from),
        to: parse_name(to),
        people: arguments[3..].map(word => parse_name(word)),
      })
    }
    "WITHDRAW" => {
      [at, _, ..] = arguments else fail Refusal.usage("WITHDRAW time name...")
      :withdraw(parse_time(at), arguments[1..].map(word => parse_name(word)))
    }
    "POSITION" => {
      [at, east, north] = arguments else fail Refusal.usage("POSITION time east north")
      :position(parse_time(at), parse_point(east, north))
    }
    else => fail Refusal.unknown_command
  }
}

fn parse_forecast(words: [Str]) -> Forecast {
  usage = Refusal.usage("FORECAST height until [height until]...")
  if words.is_empty() { fail usage }
  var periods = List<Period>()
  for pair in words.chunks(2) {
    [height, until] = pair else fail usage
    period = Period { height: parse_wave_height(height), until: parse_time(until) }
    if periods.last() is some(last) and last.until >= period.until {
      fail Refusal.bad_value("order")
    }

    periods.push(period)
  }

  Forecast { periods }
}

fn parse_name(word: Str) -> Name {
  Name.of(word.lower_ascii()) else fail Refusal.bad_value("name")
}

fn parse_time(word: Str) -> Moment { time.parse(word) else fail Refusal.bad_value("time") }

fn parse_number(word: Str, what: Str) -> Int { word.to_int() else fail Refusal.bad_value(what) }

fn parse_coordinate(word: Str) -> Coordinate {
  Coordinate.of(parse_number(word, "position")) else fail Refusal.bad_value("position")
}

fn parse_point(east: Str, north: Str) -> Point {
  Point { east: parse_coordinate(east), north: parse_coordinate(north) }
}

fn parse_wave_height(word: Str) -> WaveHeight {
  metres = Metres.read(word) else fail Refusal.bad_value("wave-height")
  WaveHeight.of(metres) else fail Refusal.bad_value("wave-height")
}
