import math { pi }

// The standard's formula for NL, in floating point.
fn reference_zone_number(latitude: F64) -> Int {
  if latitude == 0.0 { return 59 }
  if latitude.abs() == 87.0 { return 2 }
  if latitude.abs() > 87.0 { return 1 }
  angle = (1.0 - (1.0 - (pi / 30.0).cos()) / latitude.to_radians().cos().powi(2)).acos()
  whole(2.0 * pi / angle)
}

fn whole(x: F64) -> Int { x.floor().to_int() else panic("it's a small number") }

// The standard's encoder. It also returns the zone number that it used.
fn encode(latitude: F64, longitude: F64, parity: Parity) -> (Fields, Int) {
  fewer = if parity is :odd { 1 } else { 0 }
  height = 360.0 / F64(60 - fewer)
  north = whole(latitude / height * 131_072.0 + 0.5)
  zones = reference_zone_number(F64(north) * height / 131_072.0)
  width = 360.0 / F64(max(zones - fewer, 1))
  east = whole(longitude / width * 131_072.0 + 0.5)
  (Fields { latitude: north.floor_mod(131_072), longitude: east.floor_mod(131_072) }, zones)
}

fn decode_at(even_place: (F64, F64), odd_place: (F64, F64), newer: Parity) -> Position {
  even = encode(even_place.0, even_place.1, :even).0
  odd = encode(odd_place.0, odd_place.1, :odd).0
  decode(even, odd, newer)
}

test "the worked example in The 1090 Megahertz Riddle" {
  even = Fields { latitude: 93000, longitude: 51372 }
  odd = Fields { latitude: 74158, longitude: 50194 }
  expect decode(even, odd, :even) == Position { latitude: 52.257202, longitude: 3.919373 }
  expect decode(even, odd, :odd) == Position { latitude: 52.265780, longitude: 3.938913 }
}

test "the poles, the equator and the date line" {
  for (place, expected) in [
    ((90.0, 0.0), Position { latitude: 90, longitude: 0 }),
    ((-90.0, -90.0), Position { latitude: -90, longitude: -90 }),
    ((0.0, 0.0), Position { latitude: 0, longitude: 0 }),
    ((0.0, 180.0), Position { latitude: 0, longitude: -180 }),
  ] {
    expect decode_at(place, place, each(Parity.all)) == expected
  }
}

test "a pair may cross the date line" {
  side = each(1.0, -1.0)
  even_place = (50.0, 179.99 * side)
  odd_place = (50.0, -179.99 * side)
  for (newer, longitude) in [(Parity.even, even_place.1), (Parity.odd, odd_place.1)] {
    found = decode_at(even_place, odd_place, newer)
    expect (F64(found.longitude.units) / 1e6 - longitude).abs() <= half_step(37) + 5e-7
  }
}

test "a pair from either side of a zone's edge is refused" {
  side = each(1.0, -1.0)
  expect decode_at(
    (10.470 * side, 5.0),
    (10.471 * side, 5.0),
    each(Parity.all),
  ) fails :different_zones
}

test "a pair from beyond a pole is refused, even if only one half is" {
  side = each(1.0, -1.0)
  (first, second) = each((120.0, 120.0), (90.001, 89.999), (89.999, 90.001))
  expect decode_at(
    (first * side, 0.0),
    (second * side, 0.0),
    each(Parity.all),
  ) fails :latitude_out_of_range
}

test "the table agrees with the formula on both sides of every limit" {
  for limit in band_limits {
    for zones in [59, 60] {
      nearest = limit * zones * steps_per_zone / 360_00000000
      for steps in nearest - 1..=nearest + 2 {
        expected = reference_zone_number(F64(steps) * 360.0 / F64(zones * steps_per_zone))
        expect zone_number(Angle { steps, zones }) == expected
        expect zone_number(Angle { steps: -steps, zones }) == expected
      }
    }
  }
}

test "a moving transmitter is found where it sent the newer half, all over the globe" {
  for row in -899..=899 {
    for column in -5..=5 {
      even_place = (F64(row) / 10.0, F64(column) * 35.9 + F64(row) / 1000.0 * 0.5)
      odd_place = (even_place.0 + 0.02, even_place.1 - 0.02)
      (even, zones) = encode(even_place.0, even_place.1, :even)
      (odd, odd_zones) = encode(odd_place.0, odd_place.1, :odd)
      for (newer, (latitude, longitude)) in [(Parity.even, even_place), (Parity.odd, odd_place)] {
        if zones != odd_zones {
          expect decode(even, odd, newer) fails :different_zones
          continue
        }

        // Each coordinate is right to half a step, plus the rounding to six places.
        found = decode(even, odd, newer)
        expect (F64(found.latitude.units) / 1e6 - latitude).abs() <= half_step(59) + 5e-7
        expect (F64(found.longitude.units) / 1e6 - longitude).abs()
          <= half_step(max(zones - 1, 1)) + 5e-7
      }
    }
  }
}

fn half_step(zones: Int) -> F64 { 180.0 / F64(zones * 131_072) }

fn position_at(latitude: F64, longitude: F64) -> Position {
  Position {
    latitude: Degrees.units(whole(latitude * 1e6 + 0.5)),
    longitude: Degrees.units(whole(longitude * 1e6 + 0.5)),
  }
}

test "one message is located near a known position, as in The 1090 Megahertz Riddle" {
  expect decode_near(
    Fields { latitude: 93000, longitude: 51372 },
    :even,
    position_at(52.258, 3.918),
  ) == Position { latitude: 52.257202, longitude: 3.919373 }
}

test "one message may be across the date line or on it, or at a pole" {
  parity = each(Parity.all)
  for (place, reference) in [
    ((0.0, 180.0), position_at(0.1, 179.9)),
    ((0.0, 180.0), position_at(-0.1, -179.9)),
    ((50.0, -179.99), position_at(50.0, 179.99)),
    ((50.0, 179.99), position_at(50.0, -180.0)),
    ((90.0, 0.0), position_at(89.9, 180.0)),
    ((-90.0, -90.0), position_at(-89.9, 90.0)),
  ] {
    expect decode_near(encode(place.0, place.1, parity).0, parity, reference)
      == decode_at(place, place, parity)
  }
}

test "one message gives no position beyond a pole" {
  side = each(1.0, -1.0)
  parity = each(Parity.all)
  fields = encode(90.0001 * side, 0.0, parity).0
  expect decode_near(fields, parity, position_at(89.9999 * side, 0.0)) is none
}

// The place that's this far from another, along the great circle that starts on this bearing.
fn travel(from: (F64, F64), bearing: F64, metres: F64) -> Position {
  (north, arc) = (from.0.to_radians(), metres / 6_371_000.0)
  sine = north.sin() * arc.cos() + north.cos() * arc.sin() * bearing.cos()
  turn = (bearing.sin() * arc.sin() * north.cos()).atan2(arc.cos() - north.sin() * sine)
  position_at(
    sine.asin().to_degrees(),
    (from.1 + turn.to_degrees() + 180.0).floor_mod(360.0) - 180.0,
  )
}

test "one message gives what a pair would, from as far away as the longest reach" {
  parity = each(Parity.all)
  for row in -899..=899 {
    for longitude in [-179.9, F64(row) / 7.0, 179.9] {
      place = (F64(row) / 10.0, longitude)
      fields = encode(place.0, place.1, parity).0
      for eighth in 0..8 {
        reference = travel(place, F64(eighth) * pi / 4.0, 60_501.0)
        expect decode_near(fields, parity, reference) == decode_at(place, place, parity)
      }
    }
  }
}
