import ./grid { at }

// The stations are 50, 100, 65 and 75 km from the epicenter, so at 8 km for each second their
// delays are 6.25, 12.50, 8.13 and 9.38 s.
pub fn sample_plan(epicenter: Point = at(80, 110)) -> Plan {
  setup = Setup {
    title: "Basin quake",
    briefing: "",
    grid_size: 200,
    stations: [at(50, 150), at(160, 170), at(55, 50), at(152, 89)],
    rule: :factor(8),
    distance_tolerance: 2,
    location_tolerance: 5,
  }

  Plan { setup, epicenter }
}

// The same, with a distance tolerance of 1 km.
pub fn strict_plan() -> Plan {
  var plan = sample_plan()
  plan.setup.distance_tolerance = 1
  plan
}

// That, with an earthquake for each team.
pub fn per_team_plan(spread: Spread = 60, star: Point = at(80, 110)) -> Plan {
  Plan { setup: strict_plan().setup, epicenter: star, earthquakes: :per_team(spread) }
}

test "each station has its own delay" {
  Plan { setup, epicenter, .. } = sample_plan()
  expect [0, 1, 2, 3].map(station => setup.delay_at(station, epicenter)) == [6.25, 12.5, 8.13, 9.38]
}

test "a layout is refused if something is off the grid, or any three stations are in line" {
  corners = [at(0, 0), at(100, 0), at(0, 100)]
  expect layout_problem(100, corners, at(50, 50), 5) is none
  expect layout_problem(100, corners, at(50, 101), 5) == "The epicenter is off the grid."
  expect layout_problem(99, corners, at(50, 50), 5) == "Station B is off the grid."
  expect layout_problem(100, corners + [at(50, 50)], at(9, 9), 5) is some(problem)
    and problem.starts_with("Stations B, C and D are on one line")
  expect layout_problem(100, corners + [at(0, 0)], at(9, 9), 5) is not none
}

test "the first station whose position would get full marks is named" {
  corners = [at(0, 0), at(100, 0), at(0, 100)]
  expect layout_problem(100, corners, at(60, 60), 72) is none

  // B and C are both 72.1 km away, and A is 84.9 km.
  expect layout_problem(100, corners, at(60, 60), each(72.1, 84.8)) is some(problem)
    and problem.starts_with("Station B is so near")
  expect layout_problem(100, corners, at(60, 60), 84.9) is some(problem)
    and problem.starts_with("Station A is so near")

  // This is 5.02 km from A, which is marked as 5.0.
  expect layout_problem(100, corners, at(5, 0.5), 5) is not none
}

test "stations that are bunched together need a wide tolerance for a distant earthquake" {
  bunched = [at(10, 10), at(14, 10), at(10, 14)]
  expect layout_problem(200, bunched, at(12, 12), 0.5) is none
  expect layout_problem(200, bunched, at(150, 150), 20) is none
  expect layout_problem(200, bunched, at(150, 150), 2) is some(problem)
    and problem.starts_with("Stations A, B and C can't tell the epicenter from")
}

test "stations that are nearly in line will do if the mirror image is off the grid" {
  along_edge = [at(20, 0), at(60, 0.1), at(180, 0)]
  expect layout_problem(200, along_edge, at(160, 30), 5) is none

  across = [at(20, 100), at(90, 20), at(60, 100.1), at(180, 100)]
  expect layout_problem(200, across, at(160, 130), 5) is some(problem)
    and problem.starts_with("Stations A, C and D can't tell the epicenter from")
}
