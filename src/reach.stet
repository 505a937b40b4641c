// How far a transmitter can have moved between two positions.
import ./cpr { Degrees, Position }
import ./message { Time }

// The most that a transmitter moves, in metres a second.
pub type Speed = Int where 1 <= it <= 1000, "has to be from 1 to 1000"

// Where a transmitter was, and when.
pub data Point { position: Position, time: Time }

const earth_radius_metres = 6_371_000.0

// How far apart two positions may be with no time between them.
const slack_metres = 500.0

fn radians(angle: Degrees) -> F64 { (F64(angle.units) / 1e6).to_radians() }

fn haversine(angle: F64) -> F64 { (angle / 2.0).sin().powi(2) }

// The distance along a great circle. This formula stays accurate for points that are close.
fn metres_between(a: Position, b: Position) -> F64 {
  north = haversine(radians(b.latitude) - radians(a.latitude))
  east = haversine(radians(b.longitude) - radians(a.longitude))
  total = north + east * radians(a.latitude).cos() * radians(b.latitude).cos()

  // Rounding can take the total just past 1, for points on opposite sides of the globe.
  2.0 * earth_radius_metres * min(total, 1.0).sqrt().asin()
}

pub fn is_within_reach(earlier: Point, later: Point, speed: Speed) -> Bool {
  seconds = F64((later.time - earlier.time).units) / 1e9
  metres_between(earlier.position, later.position) <= slack_metres + F64(speed) * seconds
}
