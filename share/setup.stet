// What an instructor decides about an exercise.
import ./grid { GridSize, Km, Point }
import ./lookalike
import ./waves { Rule, Seconds }

// It takes three circles to fix a point.
pub const least_stations = 3
pub const most_stations = 6

// A station is known by its place in the exercise's list, and is shown as a letter.
pub type Station = Int where 0 <= it < most_stations

pub fn letter(station: Int) -> Text { "{Char('A' + station)}" }

pub type Title = Text
  where not it.is_blank() and it.char_count() <= 80, "Enter a title of up to 80 characters."

pub type Briefing = Text where it.char_count() <= 1_000, "Keep this to 1,000 characters."
pub type Tolerance = Km where 0.5 <= it <= 100, "Enter from 0.5 to 100 km."

// How far from the plan's star a team's own epicenter may be.
pub type Spread = Km where 1 <= it <= 1_000, "Enter a spread from 1 to 1,000 km."

// The part that students may see.
pub data Setup {
  title: Title,
  briefing: Briefing,
  grid_size: GridSize,
  stations: List<Point>,
  rule: Rule,
  distance_tolerance: Tolerance,
  location_tolerance: Tolerance,
} where least_stations <= stations.size <= most_stations, "Place from 3 to 6 stations."

pub type Earthquakes = one_for_all | per_team(Spread)

// What the instructor chose. If each team has its own earthquake, `epicenter` is only the star that
// they're drawn around, so nobody is marked against a Plan.
pub data Plan { setup: Setup, epicenter: Point, earthquakes: Earthquakes = :one_for_all }

// What one team is marked against. `epicenter` is where its delays come from.
pub data AnswerKey { setup: Setup, epicenter: Point }

// A star has to be as fair as a team's epicenter, and claims use this to say so. No code that runs
// can call it.
pub spec fn Plan.key_at_star(self) -> AnswerKey {
  AnswerKey { setup: @setup, epicenter: @epicenter }
}

// Whether a team that named `place` would get half marks or better.
pub fn earns_marks(place: Point, epicenter: Point, tolerance: Tolerance) -> Bool {
  place.distance_to(epicenter) <= tolerance * 2
}

// Says why a team couldn't find this earthquake or wouldn't have to, or returns none if it takes
// three stations to find it and any three will do. `tolerance` is the one for a location.
pub fn layout_problem(
  grid_size: GridSize,
  stations: [Point],
  epicenter: Point,
  tolerance: Tolerance,
) -> Text? {
  claim (result is none)
    == (is_well_placed(grid_size, stations, epicenter)
      and (every point in stations { point.distance_to(epicenter) > tolerance })
      and not lookalike.exists(grid_size, stations, epicenter, tolerance * 2))

  if placement_problem(grid_size, stations, epicenter) is some(problem) { return problem }
  if stations.find_where(point => point.distance_to(epicenter) <= tolerance) is some(station) {
    return "Station {letter(station)} is so near the epicenter that naming its position would get full marks. Move one of them, or allow a location less room."
  }

  (three, place) = try lookalike.find(grid_size, stations, epicenter, tolerance * 2)
  "Stations {letters(three)} can't tell the epicenter from {place.east} km east, {place.north} km north, which would get no marks. Move one of them, or allow a location more room."
}

// The problems that don't depend on the tolerance.
pub fn placement_problem(grid_size: GridSize, stations: [Point], epicenter: Point) -> Text? {
  claim (result is none) == is_well_placed(grid_size, stations, epicenter)

  if not epicenter.is_on_grid(grid_size) { return "The epicenter is off the grid." }
  if stations.find_where(point => not point.is_on_grid(grid_size)) is some(station) {
    return "Station {letter(station)} is off the grid."
  }

  three = try three_in_line(stations)
  "Stations {letters(three)} are on one line, so their circles can't fix a point. Move one of them."
}

fn letters(three: (Int, Int, Int)) -> Text {
  "{letter(three.0)}, {letter(three.1)} and {letter(three.2)}"
}

// Everything is on the grid, and each three stations make a triangle that has some area.
pub spec fn is_well_placed(grid_size: GridSize, stations: [Point], epicenter: Point) -> Bool {
  is_inside(epicenter, grid_size)
    and (every point in stations { is_inside(point, grid_size) })
    and are_spread_out(stations)
}

spec fn is_inside(point: Point, grid_size: GridSize) -> Bool {
  max(point.east.units, point.north.units) <= 10 * grid_size
}

spec fn are_spread_out(stations: [Point]) -> Bool {
  every c in 0..stations.size {
    every b in 0..c {
      every a in 0..b { doubled_area(stations[a], stations[b], stations[c]) != 0 }
    }
  }
}

// The shoelace formula.
spec fn doubled_area(a: Point, b: Point, c: Point) -> Int {
  a.east.units * (b.north.units - c.north.units)
    + b.east.units * (c.north.units - a.north.units)
    + c.east.units * (a.north.units - b.north.units)
}

fn three_in_line(stations: [Point]) -> (Int, Int, Int)? {
  claim (result is none) == are_spread_out(stations)

  for c in 0..stations.size {
    for b in 0..c {
      for a in 0..b {
        if grid.are_in_line(stations[a], stations[b], stations[c]) { return (a, b, c) }
      }
    }
  }

  none
}

pub fn Setup.delay_at(self, station: Station, epicenter: Point) -> Seconds {
  @rule.delay(epicenter, @stations[station])
}

// A team that gets its sums right is never led to no marks. Whichever three stations it has, every
// place that's on all of their circles is near enough to the epicenter for half marks or better.
pub spec fn AnswerKey.rewards_right_circles(self) -> Bool {
  opaque
  every place: Point {
    every c in 0..@setup.stations.size {
      every b in 0..c {
        every a in 0..b {
          if is_inside(place, @setup.grid_size)
              and @is_on_right_circle(place, @setup.stations[a])
              and @is_on_right_circle(place, @setup.stations[b])
              and @is_on_right_circle(place, @setup.stations[c]) {
            place.distance_to(@epicenter) <= @setup.location_tolerance * 2
          }
        }
      }
    }
  }
}

spec fn AnswerKey.is_on_right_circle(self, place: Point, station: Point) -> Bool {
  place.distance_to(station) == @setup.rule.distance(@setup.rule.delay(@epicenter, station))
}

// A place that's on three right circles is as far from those stations as the epicenter is.
pub proof fn no_lookalike_is_enough(key: AnswerKey) {
  require not lookalike.exists(
    key.setup.grid_size,
    key.setup.stations,
    key.epicenter,
    key.setup.location_tolerance * 2,
  )
  claim key.rewards_right_circles()

  AnswerKey { setup, epicenter } = key
  prove every station in setup.stations {
    (
      setup.rule.distance(setup.rule.delay(epicenter, station)) - epicenter.distance_to(station)
    ).abs() <= 0.2
  } by {
    waves.right_distance_is_near(setup.rule, epicenter, station)
  }
}
