// Who may see and do what. State's tables are private, so queries and mutations get their rows from
// these functions, and don't test the caller themselves.
part of state

// A claim in main.stet lists the functions that may call this.
fn unsealed<T: Copy>(stored: Private<T>) -> T {
  stored.read(private_rows.read_as(stored.owner)) else panic("that's its owner")
}

fn State.earthquake(self, id: Str) -> Earthquake {
  claim @saved_star(id) == result.epicenter and @saved_choice(id) == result.earthquakes

  unsealed(@earthquakes.get(id) else panic("an exercise is saved with its earthquake"))
}

// Where a team's delays and marks come from. It's none until the team's own has been drawn.
fn State.epicenter_of(self, id: Str, number: Int) -> Point? {
  claim result == @saved_epicenter(id, number)

  earthquake = @earthquake(id)
  match earthquake.earthquakes {
    :one_for_all => earthquake.epicenter
    :per_team(_) => unsealed(try @team_earthquakes.get((id, number))).epicenter
  }
}

// ## An instructor's exercises

// An exercise that the caller has set. Only this module can make one, so no export can skip the
// test.
pub check Teaching { pub readonly id: Text, pub readonly exercise: Exercise }

pub fn State.teaching(self, staff: Staff, id: Str) -> Teaching { @teaching_by(staff.id, id) }

// The same for a mutation. The rules go by `tx.user_id`, so their proofs need this to do so too.
pub fn State.managing(self, tx: saved_state.Tx, id: Str) -> Teaching {
  @teaching_by(tx.user_id, id)
}

fn State.teaching_by(self, user_id: Str, id: Str) -> Teaching {
  claim succeeds == (@exercises.row(id)?.instructor_id == user_id)

  exercise = @exercises.get(id) else fail no_such_exercise()
  if exercise.instructor_id != user_id { fail no_such_exercise() }
  Teaching { id, exercise }
}

// A stranger gets this too, so that they can't tell which exercises exist.
fn no_such_exercise() -> calls.CallError {
  calls.not_found("That exercise has been deleted, or you aren't part of it.")
}

// The ids of the exercises that an instructor has set, newest first.
pub fn State.set_by(self, staff: Staff) -> List<Text> {
  @exercises.all_with_key(it => it.instructor, staff.id).reversed().keys()
}

pub fn State.plan(self, teaching: Teaching) -> Plan {
  Earthquake { epicenter, earthquakes } = @earthquake(teaching.id)
  Plan { setup: teaching.exercise.setup, epicenter, earthquakes }
}

// It's none until the team's own earthquake has been drawn.
pub fn State.answer_key(self, teaching: Teaching, number: Int) -> AnswerKey? {
  AnswerKey { setup: teaching.exercise.setup, epicenter: try @epicenter_of(teaching.id, number) }
}

pub fn State.add_exercise(edit self, tx: saved_state.Tx, id: Str, code: Str, plan: Plan) {
  proved require setup.is_well_placed(plan.setup.grid_size, plan.setup.stations, plan.epicenter)
  proved require plan.key_at_star().rewards_right_circles()
  proved require marking.rewards_no_station(plan.key_at_star())

  @exercises.insert(id, Exercise { instructor_id: tx.user_id, code, setup: plan.setup })
  earthquake = Earthquake { epicenter: plan.epicenter, earthquakes: plan.earthquakes }
  @earthquakes.insert(id, Private(tx.user_id, earthquake))
}

pub fn State.save_plan(edit self, teaching: Teaching, plan: Plan) {
  proved require setup.is_well_placed(plan.setup.grid_size, plan.setup.stations, plan.epicenter)
  proved require plan.key_at_star().rewards_right_circles()
  proved require marking.rewards_no_station(plan.key_at_star())

  @exercises.put(teaching.id, Exercise { ..teaching.exercise, setup: plan.setup })
  earthquake = Earthquake { epicenter: plan.epicenter, earthquakes: plan.earthquakes }
  @earthquakes.put(teaching.id, Private(teaching.exercise.instructor_id, earthquake))
}

pub fn State.set_stage(edit self, teaching: Teaching, stage: Stage) {
  @exercises.put(teaching.id, Exercise { ..teaching.exercise, stage })
}

pub fn State.remove_exercise(edit self, teaching: Teaching) {
  @exercises.remove(teaching.id)
  @earthquakes.remove(teaching.id)
  @free_stations(teaching, from: 0)
  for ids in @enrollments.all().under(teaching.id).keys() { @enrollments.remove(ids) }
}

// ## An instructor's students and teams

pub fn State.student_count(self, teaching: Teaching) -> Int {
  @enrollments.count_under(teaching.id)
}

pub fn State.enrollment(self, teaching: Teaching, student_id: Str) -> Enrollment? {
  @enrollments.get((teaching.id, student_id))
}

// The ids of the students who have no station.
pub fn State.waiting(self, teaching: Teaching) -> List<Text> {
  claim every student_id: Text {
    result.has(student_id)
      == (@has_joined(teaching.id, student_id) and @has_no_station(teaching.id, student_id))
  }

  joined = @enrollments.keys_in(:under(teaching.id))
  everyone = joined.map(ids => ids.1)
  prove every ids in joined { ids.0 == teaching.id and @has_joined(teaching.id, ids.1) }
  prove every student_id: Text {
    if @has_joined(teaching.id, student_id) { joined.has((teaching.id, student_id)) }
  }

  prove every student_id: Text {
    everyone.has(student_id) == @has_joined(teaching.id, student_id)
  }

  everyone.filter(student_id => @station_of(teaching, student_id) is none)
}

// A student's team number and station.
pub fn State.station_of(self, teaching: Teaching, student_id: Str) -> (Int, Station)? {
  place = try @place_of(teaching.id, student_id)
  (place.number, place.station)
}

// By their numbers, in order.
pub fn State.teams_in(self, teaching: Teaching) -> Map<Int, Team> {
  claim every number: Int {
    identical(result.get(number), @saved_team(teaching.id, number))
  }

  var teams = Map<Int, Team>()
  for row in @teams.all().under(teaching.id) {
    invariant every number: Int {
      identical(
        teams.get(number),
        if _rest.rows_left().has((teaching.id, number)) {
          none
        } else {
          @saved_team(teaching.id, number)
        },
      )
    }

    teams[row.key().1] = row.value()
  }

  teams
}

pub fn State.team_in(self, teaching: Teaching, number: Int) -> Team? {
  @teams.get((teaching.id, number))
}

pub fn State.add_teams(edit self, teaching: Teaching, numbers: [Int], teams: [Team]) {
  require numbers.size == teams.size and teams.all(team => team.has_no_work())
  claim @has_added(old self, teaching.id, numbers, teams)

  for done, team in teams {
    invariant @has_added(old self, teaching.id, numbers[..done], teams)

    @teams.insert((teaching.id, numbers[done]), team)
  }
}

// Each of these numbers was free and now has one of the teams, and no other row has changed.
spec fn State.has_added(self, before: State, id: Str, numbers: [Int], teams: [Team]) -> Bool {
  every ids: (Text, Int) {
    (was, now) = (before.teams.row(ids), @teams.row(ids))
    if ids.0 == id and numbers.has(ids.1) {
      was is none and now is some(added) and any team in teams { identical(team, added) }
    } else {
      identical(was, now)
    }
  }
}

// Gives one of a team's stations to a student, or frees it.
pub fn State.set_owner(edit self, teaching: Teaching, number: Int, station: Station, owner: Text?) {
  var team = @teams.get((teaching.id, number)) else Team {}
  team.set_owner(station, owner)
  @save_team((teaching.id, number), team)
  if team.seats.is_empty() { @team_earthquakes.remove((teaching.id, number)) }
}

// If teams have their own earthquakes, draws one for each of these. Returns false, with nothing
// changed, if it can't find room for them all.
pub fn State.draw_earthquakes(edit self, teaching: Teaching, numbers: [Int], seed: Str) -> Bool {
  claim if @saved_choice(teaching.id) == :one_for_all { result }
  claim every ids: (Text, Int) {
    if result
        and @saved_choice(teaching.id) != :one_for_all
        and ids.0 == teaching.id
        and numbers.has(ids.1) {
      (old @team_earthquakes).row(ids) is none
        and @is_drawn_apart(ids.0, ids.1, teaching.exercise.setup)
    } else {
      identical(@team_earthquakes.row(ids), (old @team_earthquakes).row(ids))
    }
  }

  Earthquake { epicenter: star, earthquakes } = @earthquake(teaching.id)
  :per_team(spread) = earthquakes else return true
  taken = @drawn_epicenters(teaching.id)
  drawn =
    drawing.draw(teaching.exercise.setup, star, spread, taken, numbers.size, seed) else return false
  for done, number in numbers {
    invariant every i in 0..done {
      (old @team_earthquakes).row((teaching.id, numbers[i])) is none
        and @drawn_epicenter(teaching.id, numbers[i]) == drawn[i]
    }

    invariant every ids: (Text, Int) {
      (ids.0 == teaching.id and numbers[..done].has(ids.1))
        or identical(@team_earthquakes.row(ids), (old @team_earthquakes).row(ids))
    }

    @add_earthquake(teaching, number, drawn[done])
  }

  true
}

fn State.drawn_epicenters(self, id: Str) -> List<Point> {
  claim every number: Int {
    @drawn_epicenter(id, number) is not some(point) or result.has(point)
  }

  @team_earthquakes.all().under(id).values().map(stored => unsealed(stored).epicenter)
}

fn State.add_earthquake(edit self, teaching: Teaching, number: Int, epicenter: Point) {
  proved require @saved_star(teaching.id) is some(star)
    and @saved_choice(teaching.id) is some(:per_team(spread))
    and drawing.is_fair(teaching.exercise.setup, star, spread, epicenter)

  stored = Private(teaching.exercise.instructor_id, TeamEarthquake { epicenter })
  @team_earthquakes.insert((teaching.id, number), stored)
}

// Frees this station and the later ones in every team, in an exercise that hasn't started.
pub fn State.free_stations(edit self, teaching: Teaching, from: Int) {
  claim every ids: (Text, Int) {
    (was, now) = ((old @teams).row(ids), @teams.row(ids))
    if ids.0 == teaching.id { is_freed(was, now, from) } else { identical(was, now) }
  }

  keys = @teams.keys_in(:under(teaching.id))
  for done, ids in keys {
    invariant every other: (Text, Int) {
      (was, now) = ((old @teams).row(other), @teams.row(other))
      if keys[..done].has(other) { is_freed(was, now, from) } else { identical(was, now) }
    }

    var team = @teams.get(ids) else continue
    if not team.has_no_work() { panic("no work is taken before the start") }
    team.seats.retain((station, _) => station < from)
    @save_team(ids, team)
  }
}

spec fn is_freed(was: Team?, now: Team?, from: Int) -> Bool {
  earlier = was else return now is none
  team = now else return earlier.has_no_work()
  earlier.has_no_work()
    and team.has_no_work()
    and from > 0
    and every station, _ in team.seats { station < from }
}

// A team that has no members is removed.
fn State.save_team(edit self, ids: (Text, Int), team: Team) {
  if team.seats.is_empty() { @teams.remove(ids) } else { @teams.put(ids, team) }
}

pub fn State.remove_student(edit self, teaching: Teaching, student_id: Str) {
  @enrollments.remove((teaching.id, student_id))
}

// ## A student's exercises

// An exercise that the caller has joined.
pub check Attending {
  pub readonly id: Text,
  pub readonly exercise: Exercise,
  pub readonly student_id: Text,
}

pub fn State.attending(self, user: User, id: Str) -> Attending {
  claim if succeeds { @enrollments.row((id, user.id)) is not none }

  if not @enrollments.has((id, user.id)) { fail no_such_exercise() }
  exercise = @exercises.get(id) else fail no_such_exercise()
  Attending { id, exercise, student_id: user.id }
}

// The ids of the exercises that someone has joined, newest first.
pub fn State.joined_by(self, user: User) -> List<Text> {
  @enrollments.all_with_key(it => it.student, user.id).reversed().keys().map(ids => ids.0)
}

// Knowing its code is what lets someone into an exercise. Returns the exercise's id.
pub fn State.enroll(edit self, user: User, code: Str, email: Str) -> Text {
  (id, exercise) = @exercises.find(it => it.code, code) else fail calls.invalid(
    "No exercise has that code. Check it with your instructor.",
    field: "code",
  )
  if @enrollments.has((id, user.id)) { return id }
  if exercise.instructor_id == user.id {
    fail calls.invalid("You set this exercise, so you can't take part in it.", field: "code")
  }

  if exercise.stage == :closed {
    fail calls.invalid("That exercise has closed.", field: "code")
  }

  @enrollments.insert((id, user.id), Enrollment { email })
  id
}

// ## A student's team

pub data OwnPlace { number: Int, team: Team, station: Station }

fn State.place_of(self, id: Str, student_id: Str) -> OwnPlace? {
  claim if result is some(own) {
    @saved_team(id, own.number) is some(team)
      and identical(team, own.team)
      and @is_seated_at(id, student_id, own.number, own.station)
  } else {
    @has_no_station(id, student_id)
  }

  // The index is unique, so it's their only team.
  claim if result is some(own) {
    every number: Int {
      number == own.number or not @is_in_team(id, student_id, number)
    }
  }

  ((_, number), _) = try @teams.find(it => it.member, (id, student_id))
  team = try @teams.get((id, number))  // A proof can't tell which exercise the index's row is in.
  OwnPlace { number, team, station: try team.station_of(student_id) }
}

pub fn State.own_place(self, attending: Attending) -> OwnPlace? {
  claim if result is some(own) { own.team.owns(attending.student_id, own.station) }

  @place_of(attending.id, attending.student_id)
}

// Students are told this from the start, but never the star or the spread.
pub fn State.has_own_earthquakes(self, attending: Attending) -> Bool {
  claim result
    == (attending.exercise.stage != :preparing
      and @saved_choice(attending.id) is some(:per_team(_)))

  attending.exercise.stage != :preparing and @earthquake(attending.id).earthquakes != :one_for_all
}

// Until the exercise closes, this one number is all that a student gets from the epicenter.
// It's none for a station that isn't theirs.
pub fn State.own_delay(self, attending: Attending, station: Station) -> Seconds? {
  claim if attending.exercise.stage != :preparing
      and @own_place(attending) is some(own)
      and own.team.owns(attending.student_id, station) {
    @saved_epicenter(attending.id, own.number) is some(epicenter)
      and result == attending.exercise.setup.delay_at(station, epicenter)
  } else {
    result is none
  }

  claim if result is some(delay) and @saved_exercise(attending.id) == attending.exercise {
    attending.exercise.stage != :preparing
      and @own_place(attending) is some(own)
      and @is_seated_at(attending.id, attending.student_id, own.number, station)
      and @is_delay_at(attending.id, own.number, station, delay)
  }

  if attending.exercise.stage == :preparing { return none }
  own = try @own_place(attending)
  if not own.team.owns(attending.student_id, station) { return none }
  epicenter = @epicenter_of(attending.id, own.number) else panic("it's drawn as the team begins")
  attending.exercise.setup.delay_at(station, epicenter)
}

// What the student's team is marked against. One who has no station only sees the class's.
pub fn State.revealed_key(self, attending: Attending) -> AnswerKey? {
  claim if result is some(key) {
    attending.exercise.stage == :closed and identical(key.setup, attending.exercise.setup)
  }

  claim if attending.exercise.stage == :closed {
    result?.epicenter == match @own_place(attending) {
      some(own) => @saved_epicenter(attending.id, own.number)
      none => if @saved_choice(attending.id) == :one_for_all {
        @saved_star(attending.id)
      } else {
        none
      }
    }
  }

  if attending.exercise.stage != :closed { return none }
  epicenter = match (@own_place(attending), @earthquake(attending.id)) {
    (some(own), _) =>
      @epicenter_of(attending.id, own.number) else panic("it's drawn as the team begins")
    (none, Earthquake { epicenter: star, earthquakes: :one_for_all }) => star
    (none, _) => return none
  }

  AnswerKey { setup: attending.exercise.setup, epicenter }
}

pub fn Attending.may_see_circles(self, team: Team) -> Bool {
  team.has_member(@student_id) and (team.may_compare() or @exercise.stage == :closed)
}

// Takes a step in the student's own team, if the exercise is running.
pub fn State.work_in_team(
  edit self,
  attending: Attending,
  step: fn(edit Team) fails calls.CallError,
) {
  attending.exercise.check_running()
  var own = @own_place(attending) else fail calls.forbidden(
    "You have no station in this exercise, so ask your instructor for one."
  )
  step(edit own.team)
  @teams.put((attending.id, own.number), own.team)
}
