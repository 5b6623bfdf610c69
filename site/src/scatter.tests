import ../../share/setup { layout_problem }

test "the plan that's first suggested can be saved as it is" {
  for _ in 0..200 {
    Plan { setup: suggested, epicenter: center, .. } = first_plan()
    tolerance = suggested.location_tolerance
    expect layout_problem(suggested.grid_size, suggested.stations, center, tolerance) is none
  }
}
