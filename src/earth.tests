fn at(latitude: Latitude, longitude: Longitude) -> Position { Position { latitude, longitude } }

// The textbook formula, which shares nothing with the vectors.
fn haversine_km(a: Position, b: Position) -> F64 {
  across = ((b.longitude - a.longitude).to_radians() / 2.0).sin().powi(2)
  along = ((b.latitude - a.latitude).to_radians() / 2.0).sin().powi(2)
  chord = along + a.latitude.to_radians().cos() * b.latitude.to_radians().cos() * across
  2.0 * 6371.0 * min(chord.sqrt(), 1.0).asin()
}

test "directions go clockwise from north" {
  home = at(0.0, 0.0)
  others = [at(1.0, 0.0), at(0.0, 1.0), at(-1.0, 0.0), at(0.0, -1.0), at(1.0, -0.0001)]
  expect others.map(other => home.azimuth_to(other)) == [0, 900, 1800, 2700, 0]
}

test "the shortest way may cross the date line or the pole" {
  expect at(0.0, 179.5).azimuth_to(at(0.0, -179.5)) == 900
  expect at(89.0, -62.0).azimuth_to(at(89.0, 118.0)) == 0
  expect (at(89.0, -62.0).km_to(at(89.0, 118.0)) - 222.39).abs() < 0.01
}

test "there's no direction from a place to itself, or to its antipode" (place: Position) {
  opposite =
    at(-place.latitude, place.longitude + if place.longitude > 0.0 { -180.0 } else { 180.0 })
  expect place.azimuth_to(place) is none and place.azimuth_to(opposite) is none
}

test "places that are less than a metre apart are the same, however they're written" {
  expect at(90.0, -62.0).azimuth_to(at(90.0, 10.0)) is none
  expect at(52.0, 180.0).azimuth_to(at(52.0, -180.0)) is none
  expect at(46.0, -75.0).azimuth_to(at(46.000008, -75.0)) is none  // 0.9 m
  expect at(46.0, -75.0).azimuth_to(at(46.00001, -75.0)) == 0      // 1.1 m
}

test "a point on the map is that far east, north and down" {
  alert = at(82.5, -62.3)
  place = alert.compass().point(30.0, 40.0, 18.0).position()
  expect (alert.km_to(place) - 50.0).abs() < 0.01 and alert.azimuth_to(place) == 369
  expect (alert.compass().point(0.0, 0.0, 18.0).km_to(alert.vector()) - 18.0).abs() < 1e-6
}

test "distances agree with the haversine formula" (a: Position, b: Position) {
  expect (a.km_to(b) - haversine_km(a, b)).abs() < 0.001
  expect (a.compass().point(0.0, 0.0, 800.0).ground_km_to(b.vector()) - a.km_to(b)).abs() < 1e-6
  _ = a.azimuth_to(b)
}

test "a position survives the trip to a vector and back" (place: Position) {
  expect haversine_km(place, place.vector().position()) < 1e-6
}
