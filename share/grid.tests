pub fn at(east: Coordinate, north: Coordinate) -> Point { Point { east, north } }

test "a distance is rounded to the nearest tenth of a kilometer" {
  expect at(10, 20).distance_to(at(40, 60)) == 50
  expect at(0, 0).distance_to(at(1, 1)) == 1.4
  expect at(2, 2).distance_to(at(0, 1)) == 2.2
  expect at(0, 0).distance_to(at(3, 1)) == 3.2
  expect at(0, 1_000).distance_to(at(1_000, 0)) == 1_414.2
  expect at(7, 7).distance_to(at(7, 7)) == 0
}

test "a grid includes its edges" {
  expect at(200, 0).is_on_grid(200)
  expect not each(at(200.1, 0), at(0, 200.1)).is_on_grid(200)
}

test "points are in line only if one line passes through all three" {
  expect are_in_line(at(0, 10), at(40, 30), at(20, 20))
  expect are_in_line(at(5, 5), at(5, 5), at(90, 3))
  expect not are_in_line(at(0, 10), at(40, 30), at(20, 20.1))
}
