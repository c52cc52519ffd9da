// The wind farm: its places, its boats, and how long it takes to sail from one point to another.
must not panic

import ./name { Name }

const metres_per_nautical_mile = 1_852

pub type Place = port | turbine(Name) | boat(Name)

pub fn Place.label(self) -> Text {
  match self {
    :port => "port"
    :turbine(name) | :boat(name) => name
  }
}

// Metres from the port.
pub type Coordinate = Int where -1_000_000 <= it <= 1_000_000
pub data Point { east: Coordinate, north: Coordinate }

pub const port_position = Point { east: 0, north: 0 }

pub type Seats = Int where 1 <= it <= 200
pub type Knots = Int where 1 <= it <= 60
pub type Trips = Int where 1 <= it <= 4
pub type Metres = Decimal(2)
pub type WaveHeight = Metres where 0 <= it <= 30

// `max_wave` is the highest sea in which people may step between the boat and a turbine.
pub data Abilities { seats: Seats, knots: Knots, max_wave: WaveHeight }

pub data Boat {
  abilities: Abilities,
  is_in_service: Bool = true,
  position: Point = port_position,
  seen_at: Moment? = none,   // when it was at that position
  alongside: Place? = none,  // the place that the position was taken from, which may be corrected
  trips: Trips = 1,          // how many its round may have, counted from now
}

// A report that was held up doesn't undo a newer one.
pub fn Boat.move_to(edit self, position: Point, at: Moment, alongside: Place?) {
  if @seen_at is some(last) and last > at { return }
  @position = position
  @seen_at = at
  @alongside = alongside
}

pub fn distance_squared(from: Point, to: Point) -> Int {
  east = to.east - from.east
  north = to.north - from.north
  east * east + north * north
}

pub type SailingSeconds = Int where 0 <= it <= 6_000_000

// The time to sail in a straight line. It's rounded up, so that a plan is never too hopeful.
pub fn sailing_seconds(from: Point, to: Point, knots: Knots) -> SailingSeconds {
  // In that time, the boat covers at least the distance. Both are squared, in 3,600ths of a metre.
  spec covered = result * knots * 1_852
  spec east = to.east - from.east
  spec north = to.north - from.north
  claim covered * covered >= 3_600 * 3_600 * (east * east + north * north)

  square = distance_squared(from, to)
  root = square.isqrt()
  metres = if root * root == square { root } else { root + 1 }
  seconds = (metres * 3_600).ceil_div(knots * metres_per_nautical_mile)
  prove seconds * knots * 1_852 >= metres * 3_600
  seconds
}

expect sailing_seconds(port_position, port_position, 1) == 0
expect sailing_seconds(port_position, Point { east: 0, north: -37_040 }, 20) == 3_600
expect sailing_seconds(port_position, Point { east: 1, north: -37_040 }, 20) == 3_601
expect sailing_seconds(Point { east: 100, north: 100 }, Point { east: 400, north: 500 }, 1) == 972
