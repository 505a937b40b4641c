// Decodes airborne Compact Position Reporting (CPR).
//
// CPR cuts a circle into zones, and a field says only how far through its zone the transmitter is.
// Odd messages use one zone fewer than even ones, so the gap between the two fields gives the zone.
// The arithmetic is all in integers, so that rounding can't move a position into another zone.
must not panic

import ./message { Field, Parity }

const steps_per_zone = 1 << 17

// Even messages cut the circle through the poles into this many zones.
const latitude_zones = 60

pub type Degrees = Decimal(6)
pub type Latitude = Degrees where -90 <= it <= 90
pub type Longitude = Degrees where -180 <= it <= 180
pub data Position { latitude: Latitude, longitude: Longitude }

// The two fields of one message.
pub data Fields { latitude: Field, longitude: Field }

// Why a pair has no position.
pub type Refusal = latitude_out_of_range | different_zones

type ZoneCount = Int where 1 <= it <= latitude_zones

// An exact angle: so many steps around a circle that has this many zones.
data Angle { steps: Int, zones: ZoneCount }
  where -zones * (steps_per_zone / 2) <= steps < zones * (steps_per_zone / 2)

// Returns the angle to the nearest unit, where a degree has `per_degree` units.
fn Angle.in_units(self, per_degree: Int) -> Int {
  require 1 <= per_degree <= 100_000_000
  claim -180 * per_degree <= result <= 180 * per_degree

  circle = @zones * steps_per_zone
  (@steps * 360 * per_degree + circle / 2).floor_div(circle)
}

fn Angle.degrees(self) -> Degrees { Degrees.units(@in_units(1_000_000)) }

fn Angle.is_latitude(self) -> Bool { 4 * @steps.abs() <= @zones * steps_per_zone }

// Returns the angle that one half of a pair gives, on a circle that has `even_zones` zones for even
// messages.
fn locate(even: Field, odd: Field, even_zones: ZoneCount, half: Parity) -> Angle {
  gap = even * (even_zones - 1) - odd * even_zones
  zone = (gap + steps_per_zone / 2).floor_div(steps_per_zone)
  (zones, field) = match half {
    :even => (even_zones, even)
    :odd => (max(even_zones - 1, 1), odd)
  }

  steps = zone.floor_mod(zones) * steps_per_zone + field
  circle = zones * steps_per_zone
  Angle { steps: if 2 * steps < circle { steps } else { steps - circle }, zones }
}

// A transmitter sends only the low 17 bits of its count of steps. `locate` recovers both whole
// counts, provided that it moved by less than half the difference between an even and an odd zone.
// For latitudes, that's about 5.6 km. `turns` is 1 or -1 if it crossed the date line, and else 0.
pub proof fn locate_undoes_encoding(
  even: Angle,
  odd: Angle,
  even_field: Field,
  odd_field: Field,
  turns: Int,
) {
  require -1 <= turns <= 1
  require odd.zones == max(even.zones - 1, 1)
  require even_field == even.steps.floor_mod(131_072) and odd_field == odd.steps.floor_mod(131_072)
  require even.zones == 1
    or ((even.steps + turns * even.zones * 131_072) * odd.zones - odd.steps * even.zones).abs()
      < 65_536

  claim locate(even_field, odd_field, even.zones, :even) == even
  claim locate(even_field, odd_field, even.zones, :odd) == odd

  // The gap between the fields gives a number that equals each half's zone, modulo its zone count.
  if even.zones > 1 {
    even_zone = even.steps.floor_div(131_072)
    odd_zone = odd.steps.floor_div(131_072)
    zone = odd_zone * even.zones - (even_zone + turns * even.zones) * odd.zones
    gap = even_field * odd.zones - odd_field * even.zones
    even_steps = even.steps + turns * even.zones * 131_072
    prove gap == even_steps * odd.zones - odd.steps * even.zones + 131_072 * zone
    prove (gap + 65_536).floor_div(131_072) == zone
    prove zone.floor_mod(even.zones) == even_zone.floor_mod(even.zones) by { cases even.zones }
    prove zone.floor_mod(odd.zones) == odd_zone.floor_mod(odd.zones) by { cases even.zones }
  }
}

// The highest latitude that has 59 longitude zones, then 58, and so on down to 2, in units of
// 1e-8 degrees. Apart from 87 itself, no message can give a latitude within 8 units of one of them.
const band_limits: [Int; 58] = [
  10_47047130, 14_82817437, 18_18626357, 21_02939493, 23_54504487, 25_82924707, 27_93898710,
  29_91135686, 31_77209708, 33_53993436, 35_22899598, 36_85025108, 38_41241892, 39_92256684,
  41_38651832, 42_80914012, 44_19454951, 45_54626723, 46_86733252, 48_16039128, 49_42776439,
  50_67150166, 51_89342469, 53_09516153, 54_27817472, 55_44378444, 56_59318756, 57_72747354,
  58_84763776, 59_95459277, 61_04917774, 62_13216659, 63_20427479, 64_26616523, 65_31845310,
  66_36171008, 67_39646774, 68_42322022, 69_44242631, 70_45451075, 71_45986473, 72_45884545,
  73_45177442, 74_43893416, 75_42056257, 76_39684391, 77_36789461, 78_33374083, 79_29428225,
  80_24923213, 81_19801349, 82_13956981, 83_07199445, 83_99173563, 84_89166191, 85_75541621,
  86_53536998, 87_00000000,
]

// Returns a latitude's zone number (CPR's NL), which is how many longitude zones it has.
fn zone_number(latitude: Angle) -> ZoneCount {
  from_equator = latitude.in_units(100_000_000).abs()
  1 + band_limits.count(limit => from_equator <= limit)
}

// Returns the latitude that one half of a pair gives. It may be beyond a pole.
fn latitude_of(even: Fields, odd: Fields, half: Parity) -> Angle {
  locate(even.latitude, odd.latitude, latitude_zones, half)
}

pub spec fn share_a_zone(even: Fields, odd: Fields) -> Bool {
  zone_number(latitude_of(even, odd, :even)) == zone_number(latitude_of(even, odd, :odd))
}

spec fn is_on_the_globe(angle: Angle) -> Bool {
  -90 * angle.zones * 131_072 <= 360 * angle.steps <= 90 * angle.zones * 131_072
}

pub spec fn has_position(even: Fields, odd: Fields) -> Bool {
  share_a_zone(even, odd)
    and is_on_the_globe(latitude_of(even, odd, :even))
    and is_on_the_globe(latitude_of(even, odd, :odd))
}

// Whether `degrees` is within half a millionth of a degree of the angle.
spec fn is_nearest(degrees: Degrees, angle: Angle) -> Bool {
  circle = angle.zones * 131_072
  2 * (degrees.units * circle - angle.steps * 360_000_000).abs() <= circle
}

// Whether `position` is the one that the `newer` half of this pair gives.
pub spec fn is_position_of(position: Position, even: Fields, odd: Fields, newer: Parity) -> Bool {
  latitude = latitude_of(even, odd, newer)
  longitude = locate(even.longitude, odd.longitude, zone_number(latitude), newer)
  is_nearest(position.latitude, latitude) and is_nearest(position.longitude, longitude)
}

// Returns where the transmitter was when it sent the `newer` half.
pub fn decode(even: Fields, odd: Fields, newer: Parity) -> Position {
  // The ranges hold without a guard ever failing, whatever the fields are. `must not panic` is left
  // to a release, but `stet prove` checks this. The numbers are repeated from SPEC.md, so that
  // widening a type doesn't loosen the rule.
  claim never panics
  claim if succeeds {
    -90 <= result.latitude <= 90 and -180 <= result.longitude <= 180
  }

  claim succeeds == has_position(even, odd)
  claim if succeeds { is_position_of(result, even, odd, newer) }

  even_latitude = latitude_of(even, odd, :even)
  odd_latitude = latitude_of(even, odd, :odd)
  if not (even_latitude.is_latitude() and odd_latitude.is_latitude()) {
    fail Refusal.latitude_out_of_range
  }

  zones = zone_number(even_latitude)
  if zones != zone_number(odd_latitude) { fail Refusal.different_zones }

  Position {
    latitude: latitude_of(even, odd, newer).degrees(),
    longitude: locate(even.longitude, odd.longitude, zones, newer).degrees(),
  }
}

// Returns the angle nearest to `reference` that has this field, going either way around the circle.
fn locate_near(field: Field, zones: ZoneCount, reference: Longitude) -> Angle {
  circle = zones * steps_per_zone
  reference_steps = (reference.units * circle).floor_div(360_000_000)
  zone = (reference_steps - field + steps_per_zone / 2).floor_div(steps_per_zone)
  steps = zone.floor_mod(zones) * steps_per_zone + field
  Angle { steps: if 2 * steps < circle { steps } else { steps - circle }, zones }
}

// Returns the position nearest to `reference` that one message gives by itself, or none if its
// latitude is beyond a pole.
pub fn decode_near(fields: Fields, parity: Parity, reference: Position) -> Position? {
  claim never panics
  claim if result is some(found) {
    -90 <= found.latitude <= 90 and -180 <= found.longitude <= 180
  }

  fewer = if parity is :odd { 1 } else { 0 }
  latitude = locate_near(fields.latitude, latitude_zones - fewer, reference.latitude)
  if not latitude.is_latitude() { return none }

  zones = max(zone_number(latitude) - fewer, 1)
  longitude = locate_near(fields.longitude, zones, reference.longitude)
  Position { latitude: latitude.degrees(), longitude: longitude.degrees() }
}

// Where a transmitter really was, in the steps that it rounds to before it sends a message.
pub data Place { latitude: Angle, longitude: Angle }

// The standard's encoder: whether a transmitter at `place` sends these fields with this flag.
pub spec fn sends(place: Place, parity: Parity, latitude: Field, longitude: Field) -> Bool {
  fewer = if parity is :odd { 1 } else { 0 }
  place.latitude.zones == 60 - fewer
    and place.longitude.zones == max(zone_number(place.latitude) - fewer, 1)
    and latitude == place.latitude.steps.floor_mod(131_072)
    and longitude == place.longitude.steps.floor_mod(131_072)
}

// Whether two angles differ by less than half the difference between an even and an odd zone, once
// the first has gone `turns` times around the circle.
spec fn are_close(a: Angle, b: Angle, turns: Int) -> Bool {
  ((a.steps + turns * a.zones * 131_072) * b.zones - b.steps * a.zones).abs() < 65_536
}

// Whether a move is short enough for CPR, which is about 5 km. It may cross the date line, and near
// a pole, where there's one zone, it may end at any longitude.
pub spec fn is_short_move(a: Place, b: Place) -> Bool {
  are_close(a.latitude, b.latitude, 0)
    and (max(a.longitude.zones, b.longitude.zones) == 1
      or are_close(a.longitude, b.longitude, -1)
      or are_close(a.longitude, b.longitude, 0)
      or are_close(a.longitude, b.longitude, 1))
}

pub spec fn is_at(position: Position, place: Place) -> Bool {
  is_nearest(position.latitude, place.latitude) and is_nearest(position.longitude, place.longitude)
}

pub proof fn pair_gives_true_place(
  position: Position,
  even: Fields,
  odd: Fields,
  newer: Parity,
  even_place: Place,
  odd_place: Place,
) {
  require sends(even_place, :even, even.latitude, even.longitude)
  require sends(odd_place, :odd, odd.latitude, odd.longitude)
  require is_short_move(even_place, odd_place) or is_short_move(odd_place, even_place)
  require share_a_zone(even, odd) and is_position_of(position, even, odd, newer)

  claim is_at(position, if newer is :even { even_place } else { odd_place })

  locate_undoes_encoding(even_place.latitude, odd_place.latitude, even.latitude, odd.latitude, 0)
  a = even_place.longitude
  b = odd_place.longitude
  turns = if are_close(a, b, -1) { -1 } else if are_close(a, b, 1) { 1 } else { 0 }
  locate_undoes_encoding(a, b, even.longitude, odd.longitude, turns)
}

// Whether `degrees` is less than half a zone from the angle, once that has gone `turns` times
// around the circle.
spec fn is_within_half_a_zone(degrees: Degrees, angle: Angle, turns: Int) -> Bool {
  circle = angle.zones * 131_072
  (degrees.units * circle - (angle.steps + turns * circle) * 360_000_000).abs()
    < 65_536 * 360_000_000
}

// The same, across the date line if need be. As for a pair, any angle will do if there's one zone.
spec fn is_near_angle(degrees: Degrees, angle: Angle) -> Bool {
  angle.zones == 1
    or is_within_half_a_zone(degrees, angle, -1)
    or is_within_half_a_zone(degrees, angle, 0)
    or is_within_half_a_zone(degrees, angle, 1)
}

// Whether a place on the globe is near enough to `reference` for one message to locate it. Half a
// zone is over 300 km.
pub spec fn is_near(place: Place, reference: Position) -> Bool {
  is_on_the_globe(place.latitude)
    and is_near_angle(reference.latitude, place.latitude)
    and is_near_angle(reference.longitude, place.longitude)
}

proof fn locate_near_undoes_encoding(angle: Angle, field: Field, reference: Longitude) {
  require field == angle.steps.floor_mod(131_072) and is_near_angle(reference, angle)

  claim locate_near(field, angle.zones, reference) == angle

  // The zone that's found is the angle's own, give or take a turn around the circle.
  if angle.zones > 1 {
    turns = if is_within_half_a_zone(reference, angle, -1) {
      -1
    } else if is_within_half_a_zone(reference, angle, 1) {
      1
    } else {
      0
    }

    circle = angle.zones * 131_072
    reference_steps = (reference.units * circle).floor_div(360_000_000)
    own_zone = angle.steps.floor_div(131_072)
    zone = own_zone + turns * angle.zones
    prove -65_536 <= reference_steps - (angle.steps + turns * circle) < 65_536
    prove (reference_steps - field + 65_536).floor_div(131_072) == zone
    prove zone.floor_mod(angle.zones) == own_zone.floor_mod(angle.zones) by { cases angle.zones }
  }
}

pub proof fn single_gives_true_place(
  fields: Fields,
  parity: Parity,
  reference: Position,
  place: Place,
) {
  require sends(place, parity, fields.latitude, fields.longitude) and is_near(place, reference)

  claim decode_near(fields, parity, reference) is some(found) and is_at(found, place)

  locate_near_undoes_encoding(place.latitude, fields.latitude, reference.latitude)
  locate_near_undoes_encoding(place.longitude, fields.longitude, reference.longitude)
}
