// Draws an epicenter at random for each team, where teams have their own earthquakes.
import sha256
import ../share/grid { Coordinate, GridSize, Km, Point }
import ../share/setup {
  AnswerKey, Setup, Spread, earns_marks, is_well_placed, layout_problem, no_lookalike_is_enough,
}
import ./marking

// There may be no room for every team, so a draw has to give up.
const base_tries = 20_000
const tries_per_team = 100

// Checking a layout can take milliseconds, so there's only one check for each team and these.
const spare_checks = 1_000

// The first places may leave no room for the rest, so this many misses in a row start it afresh.
const most_misses = 1_000

// Returns `count` epicenters that keep clear of those that are `taken`, or none if it gives up.
// They're as hard to guess as the seed is, even for someone who knows some of them.
pub fn draw(
  setup: Setup,
  star: Point,
  spread: Spread,
  taken: [Point],
  count: Size,
  seed: Str,
) -> List<Point>? {
  claim if result is some(places) {
    places.size == count
      and (every place in places { is_fair(setup, star, spread, place) })
      and are_apart(places, taken, setup)
  }

  var drawn = List<Point>(), checks = 0, misses = 0
  for attempt in 0..base_tries + tries_per_team * count {
    invariant every earlier in drawn { is_fair(setup, star, spread, earlier) }
    invariant are_apart(drawn, taken, setup)

    if drawn.size == count or checks == count + spare_checks { break }
    if misses == most_misses {
      drawn.clear()
      misses = 0
    }

    misses += 1
    place = place_around(star, spread, setup.grid_size, "{seed} {attempt}")
    if place.distance_to(star) > spread { continue }
    if not (is_clear_of(taken, place, setup) and is_clear_of(drawn, place, setup)) { continue }

    checks += 1
    if layout_problem(setup.grid_size, setup.stations, place, setup.location_tolerance) is none {
      proof no_lookalike_is_enough(AnswerKey { setup, epicenter: place })
      drawn.push(place)
      misses = 0
    }
  }

  if drawn.size == count { drawn } else { none }
}

fn is_clear_of(others: [Point], place: Point, setup: Setup) -> Bool {
  others.all(other => not earns_marks(place, other, setup.location_tolerance))
}

// Any place that's on the grid, and in the square that just holds the spread.
fn place_around(star: Point, spread: Spread, size: GridSize, seed: Str) -> Point {
  bytes = sha256.sha256(seed)
  Point {
    east: coordinate_around(star.east, spread, size, bytes.load_le64(0)),
    north: coordinate_around(star.north, spread, size, bytes.load_le64(8)),
  }
}

fn coordinate_around(center: Coordinate, spread: Spread, size: GridSize, bits: u64) -> Coordinate {
  require center <= Km(size)

  (low, high) = (max(center - spread, 0), min(center + spread, Km(size)))
  low + Km.units(Int(bits % u64((high - low).units + 1)))
}

// ## What a draw has to give

// The place is within the spread, and has all that's promised of a plan's epicenter.
pub spec fn is_fair(setup: Setup, star: Point, spread: Spread, place: Point) -> Bool {
  opaque
  key = AnswerKey { setup, epicenter: place }
  place.distance_to(star) <= spread
    and is_well_placed(setup.grid_size, setup.stations, place)
    and key.rewards_right_circles()
    and marking.rewards_no_station(key)
}

// Each of the places is too far from the rest, and from those that were taken, to earn any marks.
pub spec fn are_apart(places: [Point], taken: [Point], setup: Setup) -> Bool {
  every i, place in places {
    (every j, other in places {
      i == j or place.distance_to(other) > setup.location_tolerance * 2
    }) and every other in taken { place.distance_to(other) > setup.location_tolerance * 2 }
  }
}
