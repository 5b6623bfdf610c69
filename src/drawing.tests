import ../share/grid { at }
import ../share/setup { sample_plan }

// The sample's grid is 200 km, and its location tolerance is 5 km.
fn draw_sample(spread: Spread, count: Size, seed: Int, taken: [Point] = []) -> List<Point>? {
  draw(sample_plan().setup, at(80, 110), spread, taken, count, "{seed}")
}

// Floats share nothing with the grid's own sums. A distance that rounds to 10.1 is at least 10.05.
fn km_between(a: Point, b: Point) -> F64 {
  (across, up) = (F64(a.east) - F64(b.east), F64(a.north) - F64(b.north))
  (across * across + up * up).sqrt()
}

// Checks the epicenters of an exercise with the sample layout.
pub fn expect_fair(epicenters: [Point], spread: Spread) {
  for i, place in epicenters {
    expect km_between(place, at(80, 110)) < F64(spread) + 0.05
    expect layout_problem(200, sample_plan().setup.stations, place, 5) is none
    expect epicenters[..i].all(other => km_between(place, other) >= 10.05)
  }
}

test "fifty teams fit within 80 km, and each seed places them differently" (seed: u16) {
  drawn = draw_sample(80, 50, seed) else panic("there's room")
  expect drawn.size == 50
  expect_fair(drawn, 80)
  expect draw_sample(80, 50, Int(seed) + 1) != drawn
}

test "latecomers keep clear of the teams that are there" (seed: u16) {
  first = draw_sample(30, 8, seed) else panic("there's room")

  // The same seed offers the same places again.
  later = draw_sample(30, 4, seed, taken: first) else panic("there's room")
  expect later.size == 4
  expect_fair(first + later, 30)
}

test "a spread that holds one team is refused for two" {
  expect draw_sample(each(1, 4, 4.9), 1, 0)?.size == 1
  expect draw_sample(each(1, 4, 4.9), 2, 0) is none
  expect draw_sample(10, 1, 0, taken: [at(80, 110)]) is none
}

test "a first place that leaves no room for a second is drawn again" {
  drawn = draw_sample(6, 2, each(0..20)) else panic("two fit on opposite sides")
  expect_fair(drawn, 6)
}

test "every place within the spread can be drawn, up to the edge of the grid" {
  setup = sample_plan().setup
  var seen = Set<Point>()
  for seed in 0..1_500 {
    drawn = draw(setup, at(200, 0), 1, [], 1, "{seed}") else panic("there's room")
    seen.add(drawn[0])
  }

  // That many tenths are in a quarter circle whose radius is 10.5 of them.
  expect seen.size == 98 and seen.has(at(199, 0.3)) and seen.has(at(200, 1))
}

test "a spread that's far wider than the grid uses all of it" {
  drawn = draw_sample(1_000, 100, 0) else panic("there's room")
  expect_fair(drawn, 1_000)
  expect drawn.any(it => it.east > 180) and drawn.any(it => it.north < 20)
}

test "a place that the stations can't tell from another isn't drawn" {
  // These can only fix an earthquake that's close by.
  var setup = sample_plan().setup
  (setup.stations, setup.location_tolerance) = ([at(10, 10), at(14, 10), at(10, 14)], 0.5)
  drawn = draw(setup, at(12, 12), 30, [], 5, "seed") else panic("there's room")
  expect drawn.all(place => layout_problem(200, setup.stations, place, 0.5) is none)
  expect draw(setup, at(150, 150), 30, [], 1, "seed") is none
}
