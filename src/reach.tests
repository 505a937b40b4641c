import ./cpr { Latitude, Longitude }

fn at(latitude: Latitude, longitude: Longitude, time: Time = 0) -> Point {
  Point { position: Position { latitude, longitude }, time }
}

// A degree of a great circle is 111,194.9 metres, so each of these is about 0.1 m from the limit.
test "with no time between them, positions may be 500 metres apart" {
  expect is_within_reach(at(10, 20), at(10, 20), 1)
  expect is_within_reach(at(10, 20), at(10.004496, 20), 1000)
  expect not is_within_reach(at(10, 20), at(10.004498, 20), 1000)
}

test "reach grows with the speed, and with fractions of a second" {
  expect is_within_reach(at(0, 0, 7), at(0, -0.006295, 7.5), 400)
  expect not is_within_reach(at(0, 0, 7), at(0, -0.006297, 7.5), 400)
  expect is_within_reach(at(0, 0, 7), at(0.544089, 0, 67), 1000)
  expect not is_within_reach(at(0, 0, 7), at(0.544091, 0, 67), 1000)
}

test "the short way may cross the date line or a pole" {
  expect is_within_reach(at(0, 179.998), at(0, -179.998), 1)
  expect is_within_reach(at(89.998, 10), at(89.998, -170), 1)
  expect not is_within_reach(at(89.997, 10), at(89.997, -170), 1)
  expect is_within_reach(at(-90, 10), at(-90, 100), 1)
}

test "opposite sides of the globe are half its circumference apart" {
  for row in -900..=900 {
    latitude = Degrees.units(row * 100_000)
    metres = metres_between(at(latitude, -30).position, at(-latitude, 150).position)
    expect metres.is_near(20_015_086.8, 1.0)
  }
}

fn unit_vector(place: Position) -> [F64; 3] {
  north = F64(place.latitude.units).to_radians() / 1e6
  east = F64(place.longitude.units).to_radians() / 1e6
  [north.cos() * east.cos(), north.cos() * east.sin(), north.sin()]
}

// Another way to the same distance: the angle between two vectors, from their sum and difference.
fn metres_by_vectors(a: Position, b: Position) -> F64 {
  (u, v) = (unit_vector(a), unit_vector(b))
  difference = (u[0] - v[0]).hypot(u[1] - v[1]).hypot(u[2] - v[2])
  sum = (u[0] + v[0]).hypot(u[1] + v[1]).hypot(u[2] + v[2])
  2.0 * difference.atan2(sum) * 6_371_000.0
}

test "the distance agrees with another formula" (a: Position, b: Position) {
  expect (metres_between(a, b) - metres_by_vectors(a, b)).abs() <= 0.5
}

test "it agrees to a millimetre for places that are close, at every latitude" {
  for row in -89..=89 {
    a = at(Degrees.units(row * 1_000_000), 179.9).position
    b = at(Degrees.units(row * 1_004_000), -179.7).position
    expect (metres_between(a, b) - metres_by_vectors(a, b)).abs() <= 0.001
  }
}
