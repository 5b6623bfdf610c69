// These tests break each rule in rules.stet on purpose. The mutations never do, so nothing else
// would notice if a rule were weakened or removed.
import ../share/grid { at }
import ../share/setup { sample_plan }
import ./team { Answer, Redo, Seat, sample_team }

// Ines has set one exercise, and Ann, Bo, Cy and Di have joined it.
fn sample_state(stage: Stage) -> State {
  var db = State {}
  db.exercises.insert("quake", set_by("ines", stage))
  db.earthquakes.insert("quake", quake_at(at(80, 110)))
  for id in ["ann", "bo", "cy", "di"] { enroll(edit db, id) }
  db
}

fn with_team(stage: Stage, team: Team) -> State {
  var db = sample_state(stage)
  db.teams.put(("quake", 1), team)
  db
}

fn enroll(edit db: State, student_id: Str) {
  db.enrollments.put(("quake", student_id), Enrollment { email: "{student_id}@example.com" })
}

fn quake_at(epicenter: Point) -> Private<Earthquake> { Private("ines", Earthquake { epicenter }) }

fn set_by(instructor_id: Str, stage: Stage = :preparing) -> Exercise {
  Exercise { instructor_id, code: "{instructor_id}'s code", setup: sample_plan().setup, stage }
}

// Returns the name of the rule that stops `user_id` from making this edit, or none if it's allowed.
// Ines and Ivan are instructors.
fn refusal(before: State, user_id: Str, make_edit: fn(edit State)) -> Text? {
  role = if user_id is "ines" | "ivan" { Role.instructor } else { Role.student }
  var after = copy before, tx = saved_state.fake_tx(user_id, Moment.epoch(), role.rank())
  make_edit(edit after)
  saved_state.run_rules(before, after, edit tx)
  tx.broken_rule.map(error => "{error.text()}")
}

test "only staff can set someone else's name" {
  expect refusal(State {}, each("ann", "ines"), db => db.names.put("ann", "Ann")) is none
  expect refusal(State {}, "bo", db => db.names.put("ann", "Ann")) is not none
}

test "only its own instructor can set or change an exercise" {
  (before, rule) =
    (sample_state(:preparing), "only its own instructor can set or change an exercise")
  expect refusal(before, "ivan", db => db.exercises.put("new", set_by("ivan"))) is none
  expect refusal(before, "ann", db => db.exercises.put("new", set_by("ann"))) == rule
  expect refusal(before, "ivan", db => db.exercises.put("new", set_by("ines"))) == rule
  expect refusal(before, "ivan", db => db.exercises.put("quake", set_by("ivan"))) == rule
  expect refusal(before, "ivan", db => db.exercises.remove("quake")) == rule
  expect refusal(before, "ivan", db => db.earthquakes.put("quake", quake_at(at(1, 1)))) == rule
}

test "an exercise is fixed once it starts" {
  stage = each(Stage.preparing, Stage.running, Stage.closed)
  var revised = set_by("ines", stage)
  revised.setup.distance_tolerance = 50
  change = each(0..3)
  outcome = refusal(sample_state(stage), "ines", db => match change {
    0 => db.exercises.put("quake", revised)
    1 => db.earthquakes.put("quake", quake_at(at(1, 1)))
    else => db.exercises.remove("quake")
  })

  expect outcome == if stage == :preparing { none } else { "an exercise is fixed once it starts" }
}

test "an exercise runs once, and stays closed" {
  (from, to) = (each(Stage.all), each(Stage.all))
  outcome = refusal(
    with_team(from, sample_team(0)),
    "ines",
    db => db.exercises.put("quake", set_by("ines", to)),
  )
  is_fair = from == to or (from, to) is (:preparing, :running) | (:running, :closed)
  expect outcome == if is_fair { none } else { "an exercise runs once, and stays closed" }
}

test "students join by themselves, and only the instructor removes one" {
  before = sample_state(:preparing)
  rule = "students join by themselves, and only the instructor removes one"
  expect refusal(before, "ed", db => enroll(edit db, "ed")) is none
  expect refusal(before, each("ann", "ines"), db => enroll(edit db, "ed")) == rule
  expect refusal(before, "ines", db => enroll(edit db, "ines")) == rule
  expect refusal(before, "ines", db => db.enrollments.remove(("quake", "di"))) is none
  expect refusal(before, each("ann", "ivan"), db => db.enrollments.remove(("quake", "di"))) == rule
}

test "nobody joins or leaves an exercise that has closed" {
  (before, rule) = (sample_state(:closed), "nobody joins or leaves an exercise that has closed")
  expect refusal(sample_state(:running), "ed", db => enroll(edit db, "ed")) is none
  expect refusal(before, "ed", db => enroll(edit db, "ed")) == rule
  expect refusal(before, "ines", db => db.enrollments.remove(("quake", "di"))) == rule
}

// ## Teams

// Like `refusal`, for an edit to the exercise's one team.
fn team_refusal(
  start: Team,
  user_id: Str,
  stage: Stage = :running,
  make_edit: fn(edit Team),
) -> Text? {
  var before = sample_state(stage), edited = copy start
  before.teams.put(("quake", 1), start)
  make_edit(edit edited)
  refusal(before, user_id, db => db.teams.put(("quake", 1), edited))
}

fn send_as_cy(edit team: Team) { team.seats[2] = Seat { student_id: "cy", first: 70 } }

fn with_redo(station: Int, distance: team.Distance? = none) -> Team {
  Team { ..sample_team(3), redo: Redo { station, asked_by: "ann", distance } }
}

test "only a station's owner can enter its distance" {
  rule = "only a station's owner can enter its distance"
  expect team_refusal(sample_team(2), "cy", send_as_cy) is none
  expect team_refusal(sample_team(2), each("ann", "ines"), send_as_cy) == rule
  expect team_refusal(sample_team(2), "di", it => it.seats[2] = Seat {
    student_id: "di",
    first: 70,
  }) == rule

  expect team_refusal(with_redo(1), "bo", it => it = with_redo(1, 70)) is none
  expect team_refusal(with_redo(1), "ann", it => it = with_redo(1, 70)) == rule
}

test "a first distance is never changed or removed" {
  rule = "a first distance is never changed or removed"
  expect team_refusal(sample_team(3), "cy", send_as_cy) == rule
  expect team_refusal(sample_team(2), "bo", it => it = sample_team(1)) == rule
  expect team_refusal(sample_team(2), "ines", it => _ = it.seats.swap_remove(0)) == rule

  var before = sample_state(:running)
  before.teams.put(("quake", 1), sample_team(1))
  expect refusal(before, "ines", db => db.teams.remove(("quake", 1))) == rule
}

fn correct_for_ann(edit team: Team) { team.seats[0].correction = 70 }

test "only its owner can correct a distance, while the exercise is running" {
  expect team_refusal(sample_team(2), "ann", correct_for_ann) is none
  expect team_refusal(sample_team(2), each("bo", "di", "ines"), correct_for_ann)
    == "only a station's owner can enter its distance"
  expect team_refusal(
    sample_team(2),
    "ann",
    stage: each(Stage.preparing, Stage.closed),
    correct_for_ann,
  ) == "work is only taken while the exercise is running"

  var corrected = sample_team(2)
  correct_for_ann(edit corrected)
  expect team_refusal(corrected, "bo", it => it = sample_team(2))
    == "only a station's owner can enter its distance"
}

test "no distance is corrected once the circles appear" {
  rule = "no distance is corrected once the circles appear"
  var seen = each(sample_team(3), with_redo(0), without_cy(with_redo(1)))
  expect team_refusal(seen, "ann", correct_for_ann) == rule
  expect team_refusal(without_cy(sample_team(3)), "ann", correct_for_ann) is none

  // Nor is a correction taken back.
  correct_for_ann(edit seen)
  expect team_refusal(seen, "ann", it => it.seats[0].correction = none) == rule
}

test "a team gets one redo" {
  rule = "a team gets one redo"
  expect team_refusal(sample_team(3), "ann", it => it = with_redo(1)) is none
  expect team_refusal(with_redo(1), "ann", it => it = with_redo(2)) == rule
  expect team_refusal(with_redo(1), "ann", it => it.redo = none) == rule
  expect team_refusal(with_redo(1, 70), "bo", it => it = with_redo(1, each(none, some(71)))) == rule
}

test "only a member decides for a team, once all of its distances are in" {
  rule = "only a member decides for a team, once all of its distances are in"
  (by_ann, by_di) =
    (Answer { point: at(1, 2), named_by: "ann" }, Answer { point: at(1, 2), named_by: "di" })
  expect team_refusal(sample_team(3), "ann", it => it.answer = by_ann) is none
  expect team_refusal(sample_team(3), "bo", it => it.answer = by_ann) == rule
  expect team_refusal(sample_team(3), "di", it => it.answer = by_di) == rule
  expect team_refusal(sample_team(3), each("bo", "di"), it => it = with_redo(1)) == rule

  // A Team can't hold a decision while a distance is out, so these come with the last distance.
  early = each(
    Team { ..sample_team(3), answer: Answer { point: at(1, 2), named_by: "cy" } },
    Team { ..sample_team(3), redo: Redo { station: 1, asked_by: "cy" } },
  )
  expect team_refusal(sample_team(2), "cy", it => it = copy early) == rule
}

// Ann and Bo have sent their distances, and Cy's station has been freed.
fn without_cy(take team: Team) -> Team {
  _ = team.seats.swap_remove(2)
  team
}

test "a team needs three distances to begin deciding" {
  decided = without_cy(each(with_redo(1), with_location(at(1, 2))))
  expect team_refusal(without_cy(sample_team(3)), "ann", it => it = copy decided)
    == "a team needs three distances to begin deciding"

  // An earlier build let a pair begin, and it may go on.
  moved = Answer { point: at(3, 4), named_by: "bo" }
  expect team_refusal(decided, "bo", it => it.answer = moved) is none
}

test "only the instructor gives out stations, until a team has seen its circles" {
  rule = "only the instructor gives out stations, until a team has seen its circles"
  di = Seat { student_id: "di" }
  expect team_refusal(sample_team(2), "ines", it => it.seats[each(2, 3)] = di) is none
  expect team_refusal(sample_team(2), each("di", "ivan"), it => it.seats[each(2, 3)] = di) == rule
  expect team_refusal(sample_team(2), "ann", it => _ = it.seats.swap_remove(2)) == rule
  expect team_refusal(sample_team(3), "ines", it => it.seats[3] = di) == rule
  expect team_refusal(without_cy(sample_team(3)), "ines", it => it.seats[3] = di) is none
}

test "work is only taken while the exercise is running" {
  expect team_refusal(sample_team(2), "cy", stage: each(Stage.preparing, Stage.closed), send_as_cy)
    == "work is only taken while the exercise is running"
}

test "each member has one station, and has joined the exercise" {
  expect team_refusal(sample_team(0), "ines", it => it.seats[3] = Seat { student_id: "ann" })
    == "each member has one station"

  rule = "a team's members have joined its exercise"
  expect team_refusal(sample_team(0), "ines", it => it.seats[3] = Seat { student_id: "ed" }) == rule
  var before = sample_state(:running)
  before.teams.put(("quake", 1), sample_team(0))
  expect refusal(before, "ines", db => db.enrollments.remove(("quake", "ann"))) == rule
}

// Like `refusal`, for Ines's edit to the setup of an exercise that hasn't started.
fn setup_refusal(team: Team, make_edit: fn(edit Setup)) -> Text? {
  var revised = set_by("ines")
  make_edit(edit revised.setup)
  refusal(with_team(:preparing, team), "ines", db => db.exercises.put("quake", revised))
}

test "a team's stations are ones that its exercise has" {
  rule = "a team's stations are ones that its exercise has"
  di = Seat { student_id: "di" }
  expect team_refusal(sample_team(0), "ines", it => it.seats[3] = di) is none
  expect team_refusal(sample_team(0), "ines", it => it.seats[each(4, 5)] = di) == rule

  var four = sample_team(0)
  four.seats[3] = di
  expect setup_refusal(sample_team(0), it => _ = it.stations.pop()) is none
  expect setup_refusal(four, it => _ = it.stations.pop()) == rule

  before = with_team(:preparing, sample_team(0))
  expect refusal(before, "ines", db => db.exercises.remove("quake")) == rule
}

fn with_location(point: Point) -> Team {
  Team { ..sample_team(3), answer: Answer { point, named_by: "ann" } }
}

test "a team's location is on its exercise's grid" {
  rule = "a team's location is on its exercise's grid"
  off_grid = each(at(200.1, 0), at(0, 200.1))
  expect team_refusal(sample_team(3), "ann", it => it = with_location(at(200, 200))) is none
  expect team_refusal(sample_team(3), "ann", it => it = with_location(off_grid)) == rule
  expect team_refusal(with_location(at(1, 2)), "ann", it => it = with_location(off_grid)) == rule
  expect setup_refusal(with_location(at(200, 200)), it => it.grid_size = 199) == rule
}

test "a redo is for a station that has an owner" {
  expect team_refusal(sample_team(3), "ann", it => it = with_redo(2)) is none
  expect team_refusal(sample_team(3), "ann", it => it = with_redo(3))
    == "a redo is for a station that has an owner"
}

test "a team starts with at least three members" {
  rule = "a team starts with at least three members"
  var pair = sample_team(0), alone = Team {}
  _ = pair.seats.swap_remove(2)
  alone.seats[0] = Seat { student_id: "di" }

  var one_short = with_team(:preparing, sample_team(0))
  expect refusal(one_short, "ines", start_quake) is none
  one_short.teams.put(("quake", 2), alone)
  expect refusal(one_short, "ines", start_quake) == rule
  expect refusal(with_team(:preparing, pair), "ines", start_quake) == rule
  expect refusal(sample_state(:preparing), "ines", start_quake) == rule

  // So does one that's made of latecomers, though any team may lose a member who is absent.
  running = sample_state(:running)
  expect refusal(running, "ines", db => db.teams.put(("quake", 1), sample_team(0))) is none
  expect refusal(running, "ines", db => db.teams.put(("quake", 1), pair)) == rule
  expect team_refusal(sample_team(0), "ines", it => it = copy pair) is none
}

fn start_quake(edit db: State) { db.exercises.put("quake", set_by("ines", :running)) }

// ## Teams' own earthquakes

fn draw_at(edit db: State, number: Int, epicenter: Point) {
  db.team_earthquakes.put(("quake", number), Private("ines", TeamEarthquake { epicenter }))
}

// Team 1 has its own earthquake at (80, 110), unless the exercise hasn't started.
fn per_team_state(stage: Stage) -> State {
  var db = with_team(stage, sample_team(0))
  earthquake = Earthquake { epicenter: at(90, 90), earthquakes: :per_team(60) }
  db.earthquakes.put("quake", Private("ines", earthquake))
  for id in ["ed", "flo"] { enroll(edit db, id) }
  if stage != :preparing { draw_at(edit db, 1, at(80, 110)) }
  db
}

fn add_second_team(edit db: State, epicenter: Point?) {
  var second = Team {}
  for i, student_id in ["di", "ed", "flo"] { second.seats[i] = Seat { student_id } }
  db.teams.put(("quake", 2), second)
  if epicenter is some(point) { draw_at(edit db, 2, point) }
}

test "a running team's earthquake is drawn once, and never changes" {
  rule = "a running team's earthquake is drawn once, and never changes"
  started = per_team_state(each(Stage.running, Stage.closed))
  expect refusal(started, "ines", db => draw_at(edit db, 1, at(80, 110.1))) == rule
  expect refusal(started, "ines", db => db.team_earthquakes.remove(("quake", 1))) == rule
  expect refusal(started, "ines", db => draw_at(edit db, 2, at(20, 20))) == rule
  expect refusal(per_team_state(:preparing), "ines", db => draw_at(edit db, 1, at(20, 20))) == rule
  expect refusal(started, each("ann", "ivan"), db => draw_at(edit db, 1, at(20, 20)))
    == "only its own instructor can set or change an exercise"
}

test "a team begins with an earthquake, which goes when it does" {
  rule = "a team begins with an earthquake, which goes when it does"
  (preparing, running) = (per_team_state(:preparing), per_team_state(:running))
  expect refusal(preparing, "ines", start_quake) == rule
  expect refusal(preparing, "ines", db => {
    start_quake(edit db)
    draw_at(edit db, 1, at(20, 20))
  }) is none

  expect refusal(preparing, "ines", db => add_second_team(edit db, none)) is none
  expect refusal(running, "ines", db => add_second_team(edit db, none)) == rule
  expect refusal(running, "ines", db => db.teams.remove(("quake", 1))) == rule
  expect refusal(running, "ines", db => {
    db.teams.remove(("quake", 1))
    db.team_earthquakes.remove(("quake", 1))
  }) is none
}

test "teams' epicenters are over twice the tolerance apart" {
  before = per_team_state(:running)
  expect refusal(before, "ines", db => add_second_team(edit db, at(90.1, 110))) is none

  // The last is 10.04 km away, which is marked as 10.0.
  near = each(at(80, 110), at(90, 110), at(90, 110.9))
  expect refusal(before, "ines", db => add_second_team(edit db, near))
    == "teams' epicenters are over twice the tolerance apart"
}
