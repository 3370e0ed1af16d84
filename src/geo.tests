fn place(latitude: F64, longitude: F64) -> Point {
  Point.from_degrees(latitude, longitude) else panic("that's a place")
}

test "a place that's off the globe is refused" {
  expect Point.from_degrees(90.001, 0.0) is none
  expect Point.from_degrees(0.0, -180.001) is none
  expect Point.from_degrees(F64.infinity(), 0.0) is none
  expect place(52.52, -13.405) == Point { latitude: 525_200_000, longitude: -134_050_000 }
}

test "distances agree with known ones" {
  expect distance(place(0.0, 0.0), place(1.0, 0.0)) == 111_194_926
  expect distance(place(60.0, 10.0), place(60.0, 10.001)) == 55_597
  expect distance(place(51.5074, -0.1278), place(48.8566, 2.3522)) / 1_000_000 == 343
  expect distance(place(0.0, 179.9995), place(0.0, -179.9995)) == 111_194
  expect distance(place(90.0, 0.0), place(-90.0, 0.0)) / 1000 == 20_015_086
}

test "a distance is the same both ways, and nothing is away from itself" (a: Point, b: Point) {
  expect distance(a, b) == distance(b, a)
  expect distance(a, a) == 0
}

// A U that's open to the north.
fn horseshoe() -> Border {
  [(0, 0), (0, 3), (3, 3), (3, 2), (1, 2), (1, 1), (3, 1), (3, 0)].map(
    ((north, east)) => place(F64(north), F64(east))
  )
}

test "a border may bend inward" {
  expect is_inside(place(2.0, each(0.5, 2.5)), horseshoe())
  expect not is_inside(place(2.0, each(-0.5, 1.5, 3.5)), horseshoe())
}

test "a place that's level with corners isn't mistaken" {
  expect is_inside(place(1.0, 0.5), horseshoe())
  expect not is_inside(place(each(0.0, 1.0, 3.0), -1.0), horseshoe())
}

test "a place on a shared edge is in one zone" {
  west = [place(0.0, 0.0), place(2.0, 2.0), place(2.0, 0.0)]
  east = [place(0.0, 0.0), place(2.0, 2.0), place(0.0, 2.0)]
  expect is_inside(place(1.0, 1.0), west.map(p => p))
    != is_inside(place(1.0, 1.0), east.map(p => p))
}

test "every crossing of a course is found" {
  course = Course { from: place(2.0, -1.0), to: place(2.0, 4.0), steps: 500 }
  expect Set.of(course.crossings(horseshoe())) == Set.of([100, 200, 300, 400])
  expect course.point_at(100) == place(2.0, 0.0)
}

test "a course takes the short way over the 180th meridian" {
  course = Course { from: place(0.0, 179.0), to: place(0.0, -177.0), steps: 4 }
  border: Border = [place(-1.0, -178.0), place(1.0, -178.0), place(0.0, -170.0)]
  expect course.point_at(2) == place(0.0, -179.0)
  expect course.crossings(border) == [3]
}
