import ../share/grid { at }

// Ann, Bo and Cy have stations A, B and C. The first `sent` of them have sent 50 km.
pub fn sample_team(sent: Int) -> Team {
  var team = Team {}
  for station, student_id in ["ann", "bo", "cy"] {
    team.seats[station] = Seat { student_id, first: if station < sent { 50 } else { none } }
  }

  team
}

test "a distance is sent once, by its station's owner" {
  var team = sample_team(0)
  expect team.send_first("bo", 0, 10) fails e
    and e.message == "Station A isn't yours, so you can't enter its distance."
  team.send_first("ann", 0, 50)
  expect team.send_first("ann", 0, 60) fails e
    and e.message == "You've already sent 50.0 km for this station."
  expect team == sample_team(1)
}

test "a distance is corrected by its owner, from when it's in until the circles appear" {
  var team = sample_team(2)
  expect team.correct("bo", 0, 10) fails e and e.kind is :forbidden
  expect team.correct("cy", 2, 10) fails e and e.message.contains("nothing to correct")
  expect team == sample_team(2)

  for distance in [Distance(0), Distance(100_000), Distance(60)] {
    team.correct("ann", 0, distance)
  }

  expect team.send_first("ann", 0, 70) fails e
    and e.message == "You've already sent 60.0 km for this station."
  team.send_first("cy", 2, 50)
  expect team.correct("ann", 0, 70) fails e and e.message.contains("circles have appeared")
  expect team.seats.get(0) == Seat { student_id: "ann", first: 50, correction: 60 }
}

test "a redo and a location wait for the last distance" {
  var team = sample_team(2)
  wait = "Wait until everyone in your team has sent a distance."
  expect team.ask_redo("ann", 1) fails e and e.message == wait
  expect team.name_location("ann", at(1, 2)) fails e and e.message == wait
  team.send_first("cy", 2, 50)
  expect team.name_location("di", at(1, 2)) fails e and e.kind is :forbidden
  team.name_location("ann", at(1, 2))
  team.name_location("bo", at(3, 4))
  expect team.answer == Answer { point: at(3, 4), named_by: "bo" }
}

test "one member redoes their distance once, and their first is kept" {
  var team = sample_team(3)
  expect team.send_redo("bo", 1, 100) fails _
  expect team.ask_redo("ann", 3) fails _
  team.ask_redo("ann", 1)
  expect team.ask_redo("cy", 0) fails e
    and e.message == "Your team has already used its one redo, on station B."
  expect team.send_redo("ann", each(0, 1), 100) fails _
  team.send_redo("bo", 1, 100)
  expect team.send_redo("bo", 1, 99) fails _
  expect team.redo == Redo { station: 1, asked_by: "ann", distance: 100 }
  expect team.seats == sample_team(3).seats
}
