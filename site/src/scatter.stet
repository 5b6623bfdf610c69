// Suggested layouts. They're random, so that students can't guess an epicenter from the last one.
import ../../share/grid { GridSize, Point }
import ../../share/setup { Plan, Setup, Tolerance, earns_marks, layout_problem }
import ./map { point_at_share }

// Each station is this much further round the middle than the last, in radians. Any number of them
// then surround it, so a small team's circles cross as clearly as a large one's.
const golden_angle = 2.4

// Some tolerances suit no layout at all, so a suggestion has to give up.
const most_tries = 100

// Measuring a place is far quicker than trying its layout, so one that's too near uses up no try.
const most_places = 1_000

pub const usual_size: GridSize = 200
pub const usual_tolerance: Tolerance = 5

fn between(low: F64, high: F64) -> F64 { low + (high - low) * F64(Random.below(1_000)) / 1_000.0 }

pub fn station(number: Int, size: GridSize) -> Point {
  (angle, reach) = (F64(number) * golden_angle + between(0.3, 0.8), between(0.32, 0.45))
  point_at_share(0.5 + reach * angle.cos(), 0.5 + reach * angle.sin(), size)
}

fn near_middle(size: GridSize) -> Point {
  point_at_share(between(0.25, 0.75), between(0.25, 0.75), size)
}

pub data Layout { stations: List<Point>, epicenter: Point }

pub fn layout(station_count: Int, size: GridSize, tolerance: Tolerance) -> Layout {
  try_layouts(size, tolerance, () => List.filled_by(station_count, number => station(number, size)))
}

// Looks for an epicenter for which the last class's answer gets no marks. If the tries find none
// that can be saved, it settles for one that's nearer.
pub fn epicenter_after(last: Plan) -> Point {
  Setup { grid_size: size, stations, location_tolerance: tolerance, .. } = last.setup
  var far_places = List.filled_by(most_places, _ => near_middle(size))
  far_places.retain(place => not earns_marks(last.epicenter, place, tolerance))
  far_places.truncate(most_tries)
  far_places.first_where(place => layout_problem(size, stations, place, tolerance) is none)
    else try_layouts(size, tolerance, () => copy stations).epicenter
}

// Returns the first layout that can be saved, or else the last that was tried.
fn try_layouts(
  size: GridSize,
  tolerance: Tolerance,
  place_stations: fn() -> List<Point>,
) -> Layout {
  var tries = 0
  loop {
    stations = place_stations()
    epicenter = near_middle(size)
    tries += 1
    if tries == most_tries or layout_problem(size, stations, epicenter, tolerance) is none {
      return Layout { stations, epicenter }
    }
  }
}

// Any class of three or more can be split into teams for five stations.
pub fn first_plan() -> Plan {
  Layout { stations, epicenter } = layout(5, usual_size, usual_tolerance)
  setup = Setup {
    title: "Practice earthquake",
    briefing: "",
    grid_size: usual_size,
    stations,
    rule: :factor(8),
    distance_tolerance: 1,
    location_tolerance: usual_tolerance,
  }

  Plan { setup, epicenter }
}
