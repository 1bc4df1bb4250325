// Where a boat can be, and how it sails from one place to another.
import json { Json }
import vectors { vec2 }
import ./terrain { Point, land_radius }

// A boat stays in a ring of open water, between these distances from the island's middle.
pub const nearest = 2600
pub const farthest = 3400

claim nearest >= land_radius + 500

// Bearings are in tenths of a degree, clockwise from north.
pub const full_turn = 3600

// A passage's progress is counted in thousandths.
pub const arrived = 1000

pub type Bearing = Int where 0 <= it < full_turn
pub type Range = Int where nearest <= it <= farthest
pub type Progress = Int where 0 <= it <= arrived

// A place in open water, as seen from the middle of the island.
pub data Spot { bearing: Bearing, range: Range }
pub Spot is Json

pub fn Spot.angle(self) -> F64 { (F64(@bearing) / 10.0).to_radians() }

pub fn Spot.point(self) -> Point { direction(@angle()) * F64(@range) }

// The step of one meter toward an angle, which is in radians clockwise from north.
pub fn direction(angle: F64) -> Point { vec2(angle.sin(), angle.cos()) }

pub fn Spot.nearest_to(point: Point) -> Spot {
  tenths = (point.x.atan2(point.y).to_degrees() * 10.0).round()
  Spot {
    bearing: tenths.to_int_clamped(-full_turn, full_turn).floor_mod(full_turn),
    range: point.length().round().to_int_clamped(nearest, farthest),
  }
}

pub fn Spot.moved(self, clockwise: Int = 0, outward: Int = 0) -> Spot {
  Spot {
    bearing: (@bearing + clockwise).floor_mod(full_turn),
    range: (@range + outward).clamp(nearest, farthest),
  }
}

// The straight distance, to the nearest ten meters.
pub fn Spot.meters_to(self, other: Spot) -> Int {
  tens = (@point() - other.point()).length() / 10.0
  10 * tens.round().to_int_clamped(0, farthest)
}

const compass_points: List<Text> = [
  "north", "northeast", "east", "southeast", "south", "southwest", "west", "northwest",
]

fn Spot.compass_point(self) -> Text {
  compass_points[(@bearing + full_turn / 16) * 8 / full_turn % 8]
}

// Such as "the southwest (225°), 3.0 km out".
pub fn Spot.describe(self) -> Text {
  "the {@compass_point()} ({@bearing / 10}°), {(F64(@range) / 1000.0).to_fixed(1)} km out"
}

// The shorter way round from one bearing to another, which is negative if it's counterclockwise.
pub fn turn(from: Bearing, to: Bearing) -> Int {
  claim (from + result).floor_mod(full_turn) == to
  claim result.abs() <= full_turn / 2

  (to - from + full_turn / 2).floor_mod(full_turn) - full_turn / 2
}

// A straight course might cross the island, so a boat follows the ring of open water.
pub fn along(from: Spot, to: Spot, progress: Progress) -> Spot {
  claim if progress == 0 { result == from }
  claim if progress == arrived { result == to }
  claim min(from.range, to.range) <= result.range <= max(from.range, to.range)
  claim turn(from.bearing, result.bearing).abs() + turn(result.bearing, to.bearing).abs()
    == turn(from.bearing, to.bearing).abs()

  from.moved(
    clockwise: turn(from.bearing, to.bearing) * progress / arrived,
    outward: (to.range - from.range) * progress / arrived,
  )
}
