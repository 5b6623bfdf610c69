// The rules that every change has to follow, whichever mutation, job or sign-up made it. If one is
// broken, nothing is saved, and each `proved require` shows that no mutation breaks one.
// state.tests breaks each of them on purpose.
part of state

pub State is saved_state.Stored {
  keeps_members = true
  keeps_jobs = true
  staff_role = Role.instructor.rank()  // The lowest rank for an export that takes `Staff`.

  fn rules(before: State, after: State, edit tx: saved_state.Tx) {
    // A new table won't compile until it's listed here, so that its rules aren't forgotten.
    State { names, exercises: _, earthquakes: _, enrollments: _, teams: _, team_earthquakes: _ } =
      after

    // This rule stays here, since a function needs a `proved require` of its own to pass on those
    // of the functions that it calls.
    kept = tx.keeps_rule(
      "only staff can set someone else's name",
      names.all_changes(before.names, (member_id, _, _) => member_id == tx.user_id) or is_staff(tx),
    )
    proved require kept

    exercise_rules(before, after, edit tx)
    enrollment_rules(before, after, edit tx)
    work_rules(before, after, edit tx)
    seating_rules(before, after, edit tx)
    team_earthquake_rules(before, after, edit tx)
  }

  // Unlike the rules, these are also tested on all the rows that a new release starts with.
  fn invariants(before: State, after: State, edit checks: saved_state.Checks) {
    one_each = after.teams.all_changes(before.teams, (_, _, now) => {
      now is not some(team) or team_rules.has_one_station_each(team)
    })

    checks.guard_rule("each member has one station", one_each)

    are_enrolled = after.teams.all_changes(before.teams, (ids, _, now) => {
      now is not some(team)
        or team.seats.all((_, seat) => after.enrollments.has((ids.0, seat.student_id)))
    })
      and after.enrollments.all_changes(before.enrollments, (ids, _, now) => {
        now is not none or after.teams.count_by(it => it.member, ids) == 0
      })

    checks.guard_rule("a team's members have joined its exercise", are_enrolled)

    have_stations = all_teams_fit(before, after, team_rules.has_only_stations_of)
    kept_stations =
      checks.keeps_rule("a team's stations are ones that its exercise has", have_stations)
    proved require kept_stations

    are_on_grid = all_teams_fit(before, after, team_rules.is_on_grid_of)
    kept_locations = checks.keeps_rule("a team's location is on its exercise's grid", are_on_grid)
    proved require kept_locations

    have_owners = all_team_changes(before, after, (_, was, now) => {
      team_rules.redo_has_owner(now) or not team_rules.redo_has_owner(was)
    })

    kept_owners = checks.keeps_rule("a redo is for a station that has an owner", have_owners)
    proved require kept_owners

    // Those three only read what changed, which is enough to keep them true of every team.
    proved require if before.has_sound_teams() and checks.have_passed() { after.has_sound_teams() }

    are_apart = after.team_earthquakes.all_changes(before.team_earthquakes, (ids, _, now) => {
      now is none or after.is_far_from_others(ids)
    })

    kept_gaps = checks.keeps_rule("teams' epicenters are over twice the tolerance apart", are_apart)
    proved require kept_gaps

    // A proof can't get from that rule to all the rows that a release starts with, so this walks
    // them.
    starts_apart = before.team_earthquakes.size() > 0 or after.are_all_far_apart()
    checks.guard_rule("the saved teams' epicenters are apart too", starts_apart)
    proof grid.distances_are_mutual()
    proved require if before.has_distinct_earthquakes() and checks.have_passed() {
      after.has_distinct_earthquakes()
    }
  }
}

// ## Exercises, and the earthquakes in their plans

fn exercise_rules(before: State, after: State, edit tx: saved_state.Tx) {
  var kept = tx.keeps_rule(
    "only its own instructor can set or change an exercise",
    after.exercises.all_changes(before.exercises, (_, was, now) => {
      is_staff(tx)
        and (was is none or was?.instructor_id == tx.user_id)
        and (now is none or now?.instructor_id == tx.user_id)
    })
      and after.earthquakes.all_changes(before.earthquakes, (id, _, _) => {
        before.instructor_of(id) == tx.user_id or after.instructor_of(id) == tx.user_id
      })
      and after.team_earthquakes.all_changes(before.team_earthquakes, (ids, _, _) => {
        before.instructor_of(ids.0) == tx.user_id
      }),
  )
  proved require kept

  kept = tx.keeps_rule(
    "an exercise is fixed once it starts",
    after.exercises.all_changes(before.exercises, (_, was, now) => {
      was is none or was?.stage == :preparing or now?.setup == was?.setup
    })
      and after.earthquakes.all_changes(before.earthquakes, (id, _, _) => {
        before.stage_of(id) is none or before.stage_of(id) == :preparing
      }),
  )
  proved require kept

  kept = tx.keeps_rule(
    "an exercise runs once, and stays closed",
    after.exercises.all_changes(before.exercises, (_, was, now) => {
      match (was?.stage, now?.stage) {
        (some(:closed), _) => false
        (some(:running), stage) => stage == :running or stage == :closed
        (_, stage) => stage != :closed
      }
    }),
  )
  proved require kept
}

// ## Enrollments

fn enrollment_rules(before: State, after: State, edit tx: saved_state.Tx) {
  var kept = tx.keeps_rule(
    "students join by themselves, and only the instructor removes one",
    after.enrollments.all_changes(before.enrollments, (ids, _, enrollment) => {
      is_instructor = before.instructor_of(ids.0) == tx.user_id
      if enrollment is none { is_instructor } else { ids.1 == tx.user_id and not is_instructor }
    }),
  )
  proved require kept

  kept = tx.keeps_rule(
    "nobody joins or leaves an exercise that has closed",
    after.enrollments.all_changes(
      before.enrollments,
      (ids, _, _) => before.stage_of(ids.0) != :closed,
    ),
  )
  proved require kept
}

// ## Teams: their distances, redo and location

fn work_rules(before: State, after: State, edit tx: saved_state.Tx) {
  var kept = tx.keeps_rule(
    "only a station's owner can enter its distance",
    all_team_changes(
      before,
      after,
      (_, was, now) => team_rules.distances_are_from(tx.user_id, was, now),
    ),
  )
  proved require kept

  kept = tx.keeps_rule(
    "a first distance is never changed or removed",
    all_team_changes(before, after, (_, was, now) => team_rules.keeps_firsts(was, now)),
  )
  proved require kept

  kept = tx.keeps_rule(
    "no distance is corrected once the circles appear",
    all_team_changes(before, after, (_, was, now) => {
      not was.may_compare() or team_rules.keeps_sent_seats(was, now)
    }),
  )
  proved require kept

  kept = tx.keeps_rule(
    "a team gets one redo",
    all_team_changes(before, after, (_, was, now) => team_rules.keeps_redo(was, now)),
  )
  proved require kept

  kept = tx.keeps_rule(
    "only a member decides for a team, once all of its distances are in",
    all_team_changes(
      before,
      after,
      (_, was, now) => team_rules.decisions_are_from(tx.user_id, was, now),
    ),
  )
  proved require kept

  kept = tx.keeps_rule(
    "a team needs three distances to begin deciding",
    all_team_changes(before, after, (_, was, now) => team_rules.first_decides_on_three(was, now)),
  )
  proved require kept
}

// ## Teams: who is in them, and when they may change

fn seating_rules(before: State, after: State, edit tx: saved_state.Tx) {
  var kept = tx.keeps_rule(
    "only the instructor gives out stations, until a team has seen its circles",
    all_team_changes(before, after, (id, was, now) => {
      team_rules.keeps_owners(was, now)
        or (before.instructor_of(id) == tx.user_id and not was.may_compare())
    }),
  )
  proved require kept

  kept = tx.keeps_rule(
    "work is only taken while the exercise is running",
    all_team_changes(before, after, (id, was, now) => match before.stage_of(id) {
      some(:running) => true
      some(:preparing) => team_rules.adds_no_work(was, now)
      else => false
    }),
  )
  proved require kept

  // Stations can be freed later, and a team that's left short then waits for new members.
  kept = tx.keeps_rule(
    "a team starts with at least three members",
    after.exercises.all_changes(before.exercises, (id, _, _) => {
      after.stage_of(id) != :running or before.stage_of(id) == :running or after.is_ready(id)
    })
      and after.teams.all_changes(before.teams, (ids, was, now) => {
        was is not none
          or now is not some(team)
          or after.stage_of(ids.0) == :preparing
          or team.seats.size >= 3
      }),
  )
  proved require kept
}

// Whether an exercise has teams, and each has three members.
fn State.is_ready(self, id: Str) -> Bool {
  keys = @teams.keys_in(:under(id))
  not keys.is_empty() and keys.all(ids => @teams.get(ids) is some(team) and team.seats.size >= 3)
}

// ## Teams' own earthquakes

fn team_earthquake_rules(before: State, after: State, edit tx: saved_state.Tx) {
  // There are none to remove before the start, but a proof begins from any rows at all.
  var kept = tx.keeps_rule(
    "a running team's earthquake is drawn once, and never changes",
    after.team_earthquakes.all_changes(before.team_earthquakes, (ids, was, now) => {
      match (was, now, before.stage_of(ids.0)) {
        (none, _, _) => after.teams.has(ids) and after.stage_of(ids.0) == :running
        (_, none, some(:running)) => not after.teams.has(ids)
        (_, none, some(:preparing)) => true
        else => false
      }
    }),
  )
  proved require kept

  kept = tx.keeps_rule(
    "a team begins with an earthquake, which goes when it does",
    after.exercises.all_changes(before.exercises, (id, _, _) => {
      after.stage_of(id) != :running
        or before.stage_of(id) == :running
        or after.teams.keys_in(:under(id)).all(ids => after.has_earthquake(ids))
    })
      and after.teams.all_changes(before.teams, (ids, was, now) => {
        after.stage_of(ids.0) != :running or match (was, now) {
          (none, _) => after.has_earthquake(ids)
          (_, none) => not after.team_earthquakes.has(ids)
          else => true
        }
      }),
  )
  proved require kept
}

fn State.has_earthquake(self, ids: (Text, Int)) -> Bool {
  @team_earthquakes.has(ids) or @earthquake(ids.0).earthquakes == :one_for_all
}

// ## What several tables' rules use

fn is_staff(tx: saved_state.Tx) -> Bool { tx.role >= Role.instructor.rank() }
fn State.instructor_of(self, id: Str) -> Text? { @exercises.get(id)?.instructor_id }
fn State.stage_of(self, id: Str) -> Stage? { @exercises.get(id)?.stage }

// Tests each team that changed, given its exercise's id. One that didn't exist, or no longer does,
// counts as empty.
fn all_team_changes(before: State, after: State, rule: fn(Str, Team, Team) -> Bool) -> Bool {
  after.teams.all_changes(
    before.teams,
    (ids, was, now) => rule(ids.0, was else Team {}, now else Team {}),
  )
}

// ## What the invariants use

spec fn State.has_sound_teams(self) -> Bool {
  every ids: (Text, Int) {
    if @teams.row(ids) is some(team) {
      @exercises.row(ids.0) is some(exercise)
        and team_rules.has_only_stations_of(exercise.setup, team)
        and team_rules.is_on_grid_of(exercise.setup, team)
        and team_rules.redo_has_owner(team)
    }
  }
}

pub spec fn State.has_distinct_earthquakes(self) -> Bool {
  every ids: (Text, Int) { @team_earthquakes.row(ids) is none or @is_distinct(ids) }
}

spec fn State.is_distinct(self, ids: (Text, Int)) -> Bool {
  @exercises.row(ids.0) is some(exercise)
    and exercise.stage != :preparing
    and @is_drawn_apart(ids.0, ids.1, exercise.setup)
}

pub proof fn new_state_is_sound() {
  claim State {}.has_sound_teams() and State {}.has_distinct_earthquakes()
}

// Tests each team that changed against its exercise's setup, and all of an exercise's teams if that
// changed. A proof starts from any rows at all, so a team that already didn't fit is let off. No
// such team can be saved, since a new one counts as having fitted.
fn all_teams_fit(before: State, after: State, fits: fn(Setup, Team) -> Bool) -> Bool {
  after.teams.all_changes(before.teams, (ids, was, now) => {
    now is not some(team)
      or after.is_fit(ids.0, team, fits)
      or (was is some(earlier) and not before.is_fit(ids.0, earlier, fits))
  })
    and after.exercises.all_changes(before.exercises, (id, was, now) => {
      was is none
        or was?.setup == now?.setup
        or after.teams.keys_in(:under(id))
          .all(ids => after.teams.get(ids) is not some(team) or after.is_fit(id, team, fits))
    })
}

fn State.is_fit(self, id: Str, team: Team, fits: fn(Setup, Team) -> Bool) -> Bool {
  @exercises.get(id) is some(exercise) and fits(exercise.setup, team)
}

fn State.are_all_far_apart(self) -> Bool {
  claim if result { @has_distinct_earthquakes() }

  @team_earthquakes.keys_in(:all).all(ids => @is_far_from_others(ids))
}

// Whether the team's exercise has started, and its epicenter would earn no marks for any other.
fn State.is_far_from_others(self, ids: (Text, Int)) -> Bool {
  claim result == @is_distinct(ids)

  exercise = @exercises.get(ids.0) else return false
  if exercise.stage == :preparing { return false }
  own = @team_epicenter(ids) else return false
  @team_earthquakes.keys_in(:under(ids.0)).all(other => {
    other == ids
      or @team_epicenter(other) is not some(theirs)
      or own.distance_to(theirs) > exercise.setup.location_tolerance * 2
  })
}

fn State.team_epicenter(self, ids: (Text, Int)) -> Point? {
  stored = try @team_earthquakes.get(ids)
  stored.read(private_rows.read_as(stored.owner))?.epicenter
}
