fn place(latitude: F64, longitude: F64) -> Point {
  Point.from_degrees(latitude, longitude) else panic("that's a place")
}

test "a place that's off the globe is refused" {
  expect Point.from_degrees(90.001, 0.0) is none
  expect Point.from_degrees(0.0, -180.001) is none
  expect Point.from_degrees(F64.infinity(), 0.0) is none
  expect place(52.52, -13.405) == Point { latitude: 525_200_000, longitude: -134_050_000 }
}

test "distances agree with known ones" {
  expect distance(place(0.0, 0.0), place(1.0, 0.0)) == 111_194_926
  expect distance(place(60.0, 10.0), place(60.0, 10.001)) == 55_597
  expect distance(place(51.5074, -0.1278), place(48.8566, 2.3522)) / 1_000_000 == 343
  expect distance(place(0.0, 179.9995), place(0.0, -179.9995)) == 111_194
  expect distance(place(90.0, 0.0), place(-90.0, 0.0)) / 1000 == 20_015_086
}

test "a distance is the same both ways, and nothing is away from itself" (a: Point, b: Point) {
  expect distance(a, b) == distance(b, a)
  expect distance(a, a) == 0
}
