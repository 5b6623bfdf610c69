// Proofs that a student's worksheet doesn't give a secret away. Nothing calls these.
part of state

type Reply<T, E> = sent(T) | refused(E)

fn reply_to<T, E>(call: fn() -> T fails E) -> Reply<T, E> {
  :sent(call() catch refusal { return :refused(refusal) })
}

fn State.shown_delay(self, attending: Attending) -> Seconds? {
  @own_delay(attending, (try @own_place(attending)).station)
}

// Until an exercise closes, moving its epicenter anywhere that gives a student's own station the
// same delay makes no difference to their worksheet. So before the start, or to someone who has no
// station, no move makes any difference.
pub fn hides_epicenter(db: State, user: User, id: Text, elsewhere: Point) -> ProofOnly<Bool>
    fails nothing {
  claim result

  exercise = db.exercises.get(id) else return proof_only(true)
  if exercise.stage == :closed { return proof_only(true) }
  spec has_same_delay = exercise.stage == :preparing
    or every station, point in exercise.setup.stations {
      every number: Int {
        if db.is_seated_at(id, user.id, number, station) {
          db.saved_star(id) is some(epicenter)
            and exercise.setup.rule.delay(epicenter, point)
              == exercise.setup.rule.delay(elsewhere, point)
        }
      }
    }

  earthquake = Earthquake { ..db.earthquake(id), epicenter: elsewhere }
  moved = db.with_earthquake(id, Private(exercise.instructor_id, earthquake))
  prove moved.saved_star(id) == elsewhere and moved.saved_choice(id) == earthquake.earthquakes
  before = reply_to(() => worksheet.show(user, db, id))
  after = reply_to(() => worksheet.show(user, moved, id))

  // Only the delay reads the epicenter.
  attending = db.attending(user, id) catch _ { return proof_only(identical(before, after)) }
  (delay, new_delay) = (db.shown_delay(attending), moved.shown_delay(attending))
  prove identical(db.own_place(attending), moved.own_place(attending))
  prove db.has_own_earthquakes(attending) == moved.has_own_earthquakes(attending)
  prove if has_same_delay { delay == new_delay }
  prove if delay == new_delay { identical(before, after) }
  proof_only(not has_same_delay or identical(before, after))
}

// Where teams have their own earthquakes, the star and the spread make no difference to a
// worksheet, even after the close.
pub fn hides_star_and_spread(
  db: State,
  user: User,
  id: Text,
  star: Point,
  spread: Spread,
) -> ProofOnly<Bool> fails nothing {
  claim result

  stored = db.earthquakes.get(id) else return proof_only(true)
  if db.earthquake(id).earthquakes == :one_for_all { return proof_only(true) }
  earthquake = Earthquake { epicenter: star, earthquakes: :per_team(spread) }
  moved = db.with_earthquake(id, Private(stored.owner, earthquake))
  before = reply_to(() => worksheet.show(user, db, id))
  after = reply_to(() => worksheet.show(user, moved, id))
  attending = db.attending(user, id) catch _ { return proof_only(identical(before, after)) }
  (delay, new_delay) = (db.shown_delay(attending), moved.shown_delay(attending))
  (key, new_key) = (db.revealed_key(attending), moved.revealed_key(attending))
  prove db.has_own_earthquakes(attending) == moved.has_own_earthquakes(attending)
  prove delay == new_delay and identical(key, new_key)
  proof_only(identical(before, after))
}

// A team's own epicenter never makes a difference to the worksheet of a student who isn't in it.
// Nor does it to a member's before the close, so long as their own station has the same delay.
pub fn hides_team_epicenter(
  db: State,
  user: User,
  id: Text,
  ids: (Text, Int),
  elsewhere: Point,
) -> ProofOnly<Bool> fails nothing {
  claim result

  exercise = db.exercises.get(id) else return proof_only(true)
  spec is_hidden = ids.0 != id
    or not db.is_in_team(id, user.id, ids.1)
    or (exercise.stage != :closed and every station, point in exercise.setup.stations {
      if db.is_seated_at(id, user.id, ids.1, station) {
        db.drawn_epicenter(id, ids.1) is some(epicenter)
          and exercise.setup.rule.delay(epicenter, point)
            == exercise.setup.rule.delay(elsewhere, point)
      }
    })

  moved = db.with_team_earthquake(ids, Private(exercise.instructor_id, TeamEarthquake {
    epicenter: elsewhere,
  }))

  before = reply_to(() => worksheet.show(user, db, id))
  after = reply_to(() => worksheet.show(user, moved, id))
  attending = db.attending(user, id) catch _ { return proof_only(identical(before, after)) }
  (delay, new_delay) = (db.shown_delay(attending), moved.shown_delay(attending))
  (key, new_key) = (db.revealed_key(attending), moved.revealed_key(attending))
  prove moved.drawn_epicenter(ids.0, ids.1) == elsewhere
  prove if is_hidden { delay == new_delay }
  prove if is_hidden { identical(key, new_key) }
  proof_only(not is_hidden or identical(before, after))
}

fn State.with_team_earthquake(
  self,
  ids: (Text, Int),
  earthquake: Private<TeamEarthquake>,
) -> State {
  var changed = copy self
  changed.team_earthquakes.put(ids, earthquake)
  changed
}

fn State.with_earthquake(self, id: Str, earthquake: Private<Earthquake>) -> State {
  var changed = copy self
  changed.earthquakes.put(id, earthquake)
  changed
}

// Whatever a team does makes no difference to the worksheet of a student who isn't in it.
pub fn hides_other_team(
  db: State,
  user: User,
  id: Text,
  ids: (Text, Int),
  other: Team,
) -> ProofOnly<Bool> fails nothing {
  claim result

  spec is_theirs = ids.0 == id
    and (db.is_in_team(id, user.id, ids.1)
      or any _, seat in other.seats { seat.student_id == user.id })
  changed = db.with_team(ids, other)
  before = reply_to(() => worksheet.show(user, db, id))
  after = reply_to(() => worksheet.show(user, changed, id))
  attending = db.attending(user, id) catch _ { return proof_only(identical(before, after)) }
  (own, new_own) = (db.own_place(attending), changed.own_place(attending))
  prove is_theirs or every number: Int {
    db.is_in_team(id, user.id, number) == changed.is_in_team(id, user.id, number)
  }

  prove is_theirs or own?.number == new_own?.number
  prove is_theirs or identical(own?.team, new_own?.team)
  prove is_theirs or identical(own, new_own)
  (delay, new_delay) = (db.shown_delay(attending), changed.shown_delay(attending))
  (key, new_key) = (db.revealed_key(attending), changed.revealed_key(attending))
  prove is_theirs or delay == new_delay
  prove is_theirs or identical(key, new_key)
  prove db.has_own_earthquakes(attending) == changed.has_own_earthquakes(attending)
  prove if identical(own, new_own) and delay == new_delay and identical(key, new_key) {
    identical(before, after)
  }

  proof_only(is_theirs or identical(before, after))
}

fn State.with_team(self, ids: (Text, Int), team: Team) -> State {
  var changed = copy self
  changed.teams.put(ids, team)
  changed
}

// To everyone else, it's as if a student who corrected their distance had sent that one first. So a
// worksheet has no trace of the slip, or of there having been one, even after the close.
pub fn hides_correction(
  db: State,
  user: User,
  id: Text,
  ids: (Text, Int),
  station: Station,
) -> ProofOnly<Bool> fails nothing {
  claim result

  team = db.teams.get(ids) else return proof_only(true)
  seat = team.seats.get(station) else return proof_only(true)
  if seat.student_id == user.id or seat.correction is none { return proof_only(true) }
  var without_slip = copy team
  without_slip.seats[station] = Seat { student_id: seat.student_id, first: seat.correction }
  changed = db.with_team(ids, without_slip)
  before = reply_to(() => worksheet.show(user, db, id))
  after = reply_to(() => worksheet.show(user, changed, id))
  attending = db.attending(user, id) catch _ { return proof_only(identical(before, after)) }
  (own, new_own) = (db.own_place(attending), changed.own_place(attending))
  prove every number: Int {
    db.is_in_team(id, user.id, number) == changed.is_in_team(id, user.id, number)
  }

  prove own?.number == new_own?.number
  prove identical(team.seats.keys(), without_slip.seats.keys())
  prove every owned: Station {
    team.owns(user.id, owned) == without_slip.owns(user.id, owned)
  }

  prove team.station_of(user.id) == without_slip.station_of(user.id)
  prove own?.station == new_own?.station
  (delay, new_delay) = (db.shown_delay(attending), changed.shown_delay(attending))
  (key, new_key) = (db.revealed_key(attending), changed.revealed_key(attending))
  prove delay == new_delay and identical(key, new_key)
  prove db.has_own_earthquakes(attending) == changed.has_own_earthquakes(attending)
  prove identical(worksheet.members(db, team), worksheet.members(changed, without_slip))
  if own is some(was) and new_own is some(now) {
    prove (identical(was.team, team) and identical(now.team, without_slip))
      or identical(was.team, now.team)
    prove was.team.seats.get(was.station) == now.team.seats.get(now.station)
    prove attending.may_see_circles(was.team) == attending.may_see_circles(now.team)
    prove identical(worksheet.members(db, was.team), worksheet.members(changed, now.team))
    proof board.rests_on_standing_distances(db, changed, was.team, now.team)
    prove identical(board.of(db, was.team), board.of(changed, now.team))
  }

  if before is :sent(sheet) and after is :sent(new_sheet) {
    prove identical(sheet.assignment, new_sheet.assignment)
    prove identical(sheet.outcome?.location, new_sheet.outcome?.location)
    prove identical(sheet.outcome?.calculation, new_sheet.outcome?.calculation)
    prove identical(sheet, new_sheet)
  }

  proof_only(identical(before, after))
}
