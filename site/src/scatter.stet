// Suggested layouts. They're random, so that students can't guess an epicenter from the last one.
import ../../share/grid { GridSize, Point }
import ../../share/setup { Plan, Setup }
import ./map { point_at_share }

// Each station is this much further round the middle than the last, in radians. Any number of them
// then surround it, so a small team's circles cross as clearly as a large one's.
const golden_angle = 2.4

fn between(low: F64, high: F64) -> F64 { low + (high - low) * F64(Random.below(1_000)) / 1_000.0 }

pub fn station(number: Int, size: GridSize) -> Point {
  (angle, reach) = (F64(number) * golden_angle + between(0.3, 0.8), between(0.32, 0.45))
  point_at_share(0.5 + reach * angle.cos(), 0.5 + reach * angle.sin(), size)
}

pub fn epicenter(size: GridSize) -> Point {
  point_at_share(between(0.25, 0.75), between(0.25, 0.75), size)
}

// Any class of three or more can be split into teams for five stations.
pub fn first_plan() -> Plan {
  setup = Setup {
    title: "Practice earthquake",
    briefing: "",
    grid_size: 200,
    stations: List.filled_by(5, number => station(number, 200)),
    rule: :factor(8),
    distance_tolerance: 1,
    location_tolerance: 5,
  }

  Plan { setup, epicenter: epicenter(200) }
}
