// What a student sees of an exercise, and the steps that they take in it.
import calls { Seen }
import server/backend { User }
import ../share/grid { Km, Point }
import ../share/setup { AnswerKey, Setup, Station }
import ../share/waves { Seconds }
import ./account
import ./board { Board }
import ./marking { CalculationMark, LocationMark }
import ./state { Attending, Stage, State }
import ./team { Distance, Redo, Seat, Team }

pub data Member { key station: Station, name: Text, is_in: Bool }

pub data Assignment {
  team: Int,
  members: List<Member>,
  station: Station,
  delay: Seconds?,  // none until the exercise starts
  first: Km?,
  correction: Km?,
  board: Board?,  // none until the student may see their teammates' circles
}

// A student who had no station has no marks, and no epicenter either if each team had its own.
pub data Outcome { epicenter: Point?, calculation: CalculationMark?, location: LocationMark? }

pub data Worksheet {
  setup: Setup,
  instructor: Text,
  stage: Stage,
  has_own_earthquakes: Bool,  // whether each team has its own, and false until the start
  assignment: Assignment?,    // none while the student waits for a station
  outcome: Outcome?,          // none until the exercise closes
}

export query show(user: User, db: State, id: Text) -> Worksheet {
  // The epicenter and the marks come with the close, and no sooner.
  claim if succeeds { (result.outcome is not none) == (result.stage == :closed) }

  // Two circles cross twice, so a team is never left to choose from fewer than three. Only one that
  // has already asked for a redo or named a location is let off, and rules.stet allows no new ones.
  claim if succeeds and result.stage != :closed and result.assignment?.board is some(shown) {
    shown.has_three_circles_or_a_decision()
  }

  // Whoever has joined is sent the exercise as it's saved.
  claim succeeds == (db.has_joined(id, user.id) and db.saved_exercise(id) is not none)
  claim if succeeds {
    db.saved_exercise(id) is some(saved)
      and result.stage == saved.stage
      and result.setup == saved.setup
      and result.has_own_earthquakes
        == (saved.stage != :preparing and db.saved_choice(id) is some(:per_team(_)))
  }

  // A student is shown the station that they own, and from the start, that station's delay.
  claim if succeeds {
    match result.assignment {
      none => db.has_no_station(id, user.id)
      some(own) => db.is_seated_at(id, user.id, own.team, own.station) and match own.delay {
        none => result.stage == :preparing
        some(delay) =>
          result.stage != :preparing and db.is_delay_at(id, own.team, own.station, delay)
      }
    }
  }

  // The rest is their own too, or their own team's.
  claim if succeeds and result.assignment is some(own) {
    db.saved_team(id, own.team) is some(team) and own.shows(db, team, result.stage)
  }

  claim if succeeds and result.outcome is some(shown) { has_own_marks(db, id, result, shown) }

  attending = db.attending(user, id)
  exercise = attending.exercise
  Worksheet {
    setup: exercise.setup,
    instructor: account.name_of(db, exercise.instructor_id),
    stage: exercise.stage,
    has_own_earthquakes: db.has_own_earthquakes(attending),
    assignment: assignment(db, attending),
    outcome: outcome(db, attending),
  }
}

// The distances are the student's own, and the members and circles are this team's. The circles are
// sent just when it may compare them, or the exercise has closed.
spec fn Assignment.shows(self, db: State, team: Team, stage: Stage) -> Bool {
  may_see = stage == :closed or team.may_compare()
  @first == team.seats.get(@station)?.first
    and @correction == team.seats.get(@station)?.correction
    and @members.size == team.seats.size
    and (every station, _ in team.seats {
      any member in @members { member.station == station }
    })
    and (every member in @members {
      team.seats.get(member.station) is some(seat)
        and member.name == db.saved_name(seat.student_id)
        and member.is_in == (seat.first is not none)
    })
    and if @board is some(shown) { may_see and shown.shows(db, team) } else { not may_see }
}

// The marks are for the first distance at the student's own station, and their own team's location.
// The epicenter that's shown, and that they're marked against, is that team's.
spec fn has_own_marks(db: State, id: Str, sheet: Worksheet, shown: Outcome) -> Bool {
  own = sheet.assignment
    else return shown.calculation is none
      and shown.location is none
      and shown.epicenter
        == if db.saved_choice(id) == :one_for_all { db.saved_star(id) } else { none }
  epicenter = shown.epicenter else return false
  key = AnswerKey { setup: sheet.setup, epicenter }
  db.saved_epicenter(id, own.team) == epicenter
    and db.saved_team(id, own.team) is some(team)
    and shown.calculation is some(calculation)
    and calculation.is_for(key, own.station, team.seats.get(own.station)?.first)
    and shown.location is some(location)
    and location.is_for(key, team.answer?.point)
}

fn assignment(db: State, attending: Attending) -> Assignment? {
  own = try db.own_place(attending)
  Assignment {
    team: own.number,
    members: members(db, own.team),
    station: own.station,
    delay: db.own_delay(attending, own.station),
    first: own.team.seats.get(own.station)?.first,
    correction: own.team.seats.get(own.station)?.correction,
    board: if attending.may_see_circles(own.team) { board.of(db, own.team) } else { none },
  }
}

pub fn members(db: State, team: Team) -> List<Member> {
  listed = team.seats.map((station, seat) => Member {
    station,
    name: account.name_of(db, seat.student_id),
    is_in: seat.first is not none,
  })

  listed.sorted_by(member => member.station)
}

fn outcome(db: State, attending: Attending) -> Outcome? {
  if attending.exercise.stage != :closed { return none }
  key = db.revealed_key(attending)
    else return Outcome { epicenter: none, calculation: none, location: none }
  own = db.own_place(attending)
  Outcome {
    epicenter: key.epicenter,
    calculation: own.map(it => marking.calculation(key, it.team, it.station)),
    location: own.map(it => marking.location(key, it.team)),
  }
}

// ## A student's steps
// A server that refused everything would keep the store's rules. So each step claims exactly when a
// member's request is accepted, and that what they sent is what's saved.

// The page says which station and delay it showed, since the instructor may have given the student
// another station, or the same one in a team with another earthquake.
export mutation send_distance(
  user: User,
  edit db: State,
  id: Text,
  station: Station,
  shown_delay: Seconds,
  distance: Distance,
) {
  claim every number: Int {
    if (old db).is_working_in(id, user.id, number)
        and (old db).saved_team(id, number) is some(was) {
      succeeds
          == (was.seats.get(station) == Seat { student_id: user.id, first: none }
            and (old db).is_delay_at(id, number, station, shown_delay))
        and if succeeds {
          db.saved_team(id, number)?.seats.get(station)
            == Seat { student_id: user.id, first: distance, correction: none }
        }
    }
  }

  attending = db.attending(user, id)
  own_delay = db.own_delay(attending, station)
  proof waves.has_one_nearest_delay(attending.exercise.setup.rule, shown_delay)
  db.work_in_team(attending, team => {
    if own_delay is some(delay) and delay != shown_delay {
      fail calls.invalid(
        "Your delay has changed, because your team now has a different earthquake. That distance wasn't taken, so work it out again from your new delay."
      )
    }

    team.send_first(user.id, station, distance)
  })
}

// A student whose distance is in keeps their station and their delay, so this needn't ask which
// delay the page showed. Nor does it ask which distance, since the last correction to arrive
// stands.
export mutation correct_distance(
  user: User,
  edit db: State,
  id: Text,
  station: Station,
  distance: Distance,
) {
  claim every number: Int {
    if (old db).is_working_in(id, user.id, number)
        and (old db).saved_team(id, number) is some(was) {
      succeeds
          == (was.seats.get(station)?.student_id == user.id
            and was.seats.get(station)?.first is not none
            and not was.may_compare())
        and if succeeds {
          db.saved_team(id, number) is some(now)
            and now.seats.get(station)?.correction == distance
            and now.redo is none
            and not now.may_compare()
        }
    }
  }

  db.work_in_team(db.attending(user, id), team => team.correct(user.id, station, distance))
}

export mutation ask_redo(user: User, edit db: State, id: Text, station: Station) {
  claim every number: Int {
    if (old db).is_working_in(id, user.id, number)
        and (old db).saved_team(id, number) is some(was) {
      succeeds == (was.may_compare() and was.redo is none and was.seats.has(station))
        and if succeeds {
          db.saved_team(id, number)?.redo == Redo { station, asked_by: user.id }
        }
    }
  }

  db.work_in_team(db.attending(user, id), team => team.ask_redo(user.id, station))
}

export mutation send_redo(
  user: User,
  edit db: State,
  id: Text,
  station: Station,
  distance: Distance,
) {
  claim every number: Int {
    if (old db).is_working_in(id, user.id, number)
        and (old db).saved_team(id, number) is some(was) {
      succeeds
          == (was.seats.get(station)?.student_id == user.id
            and was.redo?.station == station
            and was.redo?.distance is none)
        and if succeeds { db.saved_team(id, number)?.redo?.distance == distance }
    }
  }

  db.work_in_team(db.attending(user, id), team => team.send_redo(user.id, station, distance))
}

// `seen` is the team's location as the student saw it, so they can't replace a teammate's unseen.
export mutation name_location(
  user: User,
  edit db: State,
  id: Text,
  seen: Seen<Point?>,
  point: Point,
) {
  claim every number: Int {
    if (old db).is_working_in(id, user.id, number)
        and (old db).saved_team(id, number) is some(was) {
      succeeds
          == (was.may_compare()
            and seen.value == was.answer?.point
            and (old db).saved_exercise(id) is some(exercise)
            and point.is_on_grid(exercise.setup.grid_size))
        and if succeeds { db.saved_team(id, number)?.answer?.point == point }
    }
  }

  attending = db.attending(user, id)
  if not point.is_on_grid(attending.exercise.setup.grid_size) {
    fail calls.invalid("That location is off the grid.")
  }

  db.work_in_team(attending, team => {
    seen.check_unchanged(
      team.answer?.point,
      message: "A teammate has just named a location. Look at theirs before you replace it.",
    )
    team.name_location(user.id, point)
  })
}
