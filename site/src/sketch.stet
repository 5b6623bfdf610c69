// The layout that a plan's form has so far, and what may be wrong with it.
import editing { Draft }
import ../../share/grid { GridSize, Point }
import ../../share/setup { Plan, Tolerance, earns_marks, layout_problem, placement_problem }
import ./scatter

// A point or the location's tolerance is none while its field is blank or half typed.
pub data Sketch { size: GridSize, stations: List<Point?>, epicenter: Point?, tolerance: Tolerance? }

pub fn Sketch.of(plan: Draft<Plan>) -> Sketch {
  Sketch {
    size: plan.setup.grid_size.value() else scatter.usual_size,
    stations: plan.setup.stations.map(point => point.value()),
    epicenter: plan.epicenter.value(),
    tolerance: plan.setup.location_tolerance.value(),
  }
}

pub fn Sketch.problem(self) -> Text? {
  if @stations.has(none) { return none }
  placed = @stations.filter_map(point => point)
  match @tolerance {
    some(km) => layout_problem(@size, placed, try @epicenter, km)
    none => placement_problem(@size, placed, try @epicenter)
  }
}

// Whether a team that named this place would get half marks or better.
pub fn Sketch.rewards(self, place: Point) -> Bool {
  (@epicenter, @tolerance) is (some(point), some(km)) and earns_marks(place, point, km)
}
