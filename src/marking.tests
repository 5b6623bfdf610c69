import ../share/grid { at }
import ../share/setup { sample_plan }
import ./team { Answer, Distance, Seat, sample_team }

fn sample_key() -> AnswerKey {
  AnswerKey { setup: sample_plan().setup, epicenter: at(80, 110) }
}

// Station B's right answer is 100 km, and the tolerance is 2 km.
fn mark_at_b(first: Distance?) -> Mark {
  var team = sample_team(0)
  team.seats[1] = Seat { student_id: "bo", first }
  calculation(sample_key(), team, 1).mark
}

test "a distance on the edge of a tolerance is inside it" {
  expect mark_at_b(each(98, 100, 102)) == :full
  expect mark_at_b(each(96, 97.9, 102.1, 104)) == :half
  expect mark_at_b(each(0, 95.9, 104.1, 100_000)) == :zero
  expect mark_at_b(none) == :missing
}

// The epicenter is at (80, 110), and the tolerance is 5 km.
fn mark_at(point: Point) -> Mark {
  location(sample_key(), Team { ..sample_team(3), answer: Answer { point, named_by: "ann" } }).mark
}

test "a location is marked on its straight-line distance, as that's shown" {
  // The last is 5.02 km off.
  expect mark_at(each(at(83, 114), at(80, 105), at(85, 110.5))) == :full
  expect mark_at(each(at(84, 114), at(74, 102))) == :half
  expect mark_at(each(at(88, 118), at(110, 80))) == :zero
  expect location(sample_key(), sample_team(3)).mark == :missing
}
