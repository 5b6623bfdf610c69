// These tests break each rule in rules.stet on purpose. The mutations never do, so nothing else
// would notice if a rule were weakened or removed.
import ../share/grid { at }
import ../share/setup { sample_plan }

// Ines has set one exercise, and Ann, Bo, Cy and Di have joined it.
fn sample_state(stage: Stage) -> State {
  var db = State {}
  db.exercises.insert("quake", set_by("ines", stage))
  db.earthquakes.insert("quake", quake_at(at(80, 110)))
  for id in ["ann", "bo", "cy", "di"] { enroll(edit db, id) }
  db
}

fn enroll(edit db: State, student_id: Str) {
  db.enrollments.put(("quake", student_id), Enrollment { email: "{student_id}@example.com" })
}

fn quake_at(epicenter: Point) -> Private<Earthquake> { Private("ines", Earthquake { epicenter }) }

fn set_by(instructor_id: Str, stage: Stage = :preparing) -> Exercise {
  Exercise { instructor_id, code: "{instructor_id}'s code", setup: sample_plan().setup, stage }
}

// Returns the name of the rule that stops `user_id` from making this edit, or none if it's allowed.
// Ines and Ivan are instructors.
fn refusal(before: State, user_id: Str, make_edit: fn(edit State)) -> Text? {
  role = if user_id is "ines" | "ivan" { Role.instructor } else { Role.student }
  var after = copy before, tx = saved_state.fake_tx(user_id, Moment.epoch(), role.rank())
  make_edit(edit after)
  saved_state.run_rules(before, after, edit tx)
  tx.broken_rule.map(error => "{error.text()}")
}

test "only staff can set someone else's name" {
  expect refusal(State {}, each("ann", "ines"), db => db.names.put("ann", "Ann")) is none
  expect refusal(State {}, "bo", db => db.names.put("ann", "Ann")) is not none
}

test "only its own instructor can set or change an exercise" {
  (before, rule) =
    (sample_state(:preparing), "only its own instructor can set or change an exercise")
  expect refusal(before, "ivan", db => db.exercises.put("new", set_by("ivan"))) is none
  expect refusal(before, "ann", db => db.exercises.put("new", set_by("ann"))) == rule
  expect refusal(before, "ivan", db => db.exercises.put("new", set_by("ines"))) == rule
  expect refusal(before, "ivan", db => db.exercises.put("quake", set_by("ivan"))) == rule
  expect refusal(before, "ivan", db => db.exercises.remove("quake")) == rule
  expect refusal(before, "ivan", db => db.earthquakes.put("quake", quake_at(at(1, 1)))) == rule
}

test "an exercise is fixed once it starts" {
  stage = each(Stage.preparing, Stage.running, Stage.closed)
  var revised = set_by("ines", stage)
  revised.setup.distance_tolerance = 50
  change = each(0..3)
  outcome = refusal(sample_state(stage), "ines", db => match change {
    0 => db.exercises.put("quake", revised)
    1 => db.earthquakes.put("quake", quake_at(at(1, 1)))
    else => db.exercises.remove("quake")
  })

  expect outcome == if stage == :preparing { none } else { "an exercise is fixed once it starts" }
}

test "students join by themselves, and only the instructor removes one" {
  before = sample_state(:preparing)
  rule = "students join by themselves, and only the instructor removes one"
  expect refusal(before, "ed", db => enroll(edit db, "ed")) is none
  expect refusal(before, each("ann", "ines"), db => enroll(edit db, "ed")) == rule
  expect refusal(before, "ines", db => enroll(edit db, "ines")) == rule
  expect refusal(before, "ines", db => db.enrollments.remove(("quake", "di"))) is none
  expect refusal(before, each("ann", "ivan"), db => db.enrollments.remove(("quake", "di"))) == rule
}
