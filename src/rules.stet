// The rules that every change has to follow, whichever mutation, job or sign-up made it. If one is
// broken, nothing is saved, and each `proved require` shows that no mutation breaks one.
// state.tests breaks each of them on purpose.
part of state

pub State is saved_state.Stored {
  keeps_members = true
  keeps_jobs = true
  staff_role = Role.instructor.rank()  // The lowest rank for an export that takes `Staff`.

  fn rules(before: State, after: State, edit tx: saved_state.Tx) {
    State { names, exercises, earthquakes, enrollments, teams, team_earthquakes } = after
    is_staff = tx.role >= Role.instructor.rank()

    only_own_name = names.all_changes(before.names, (member_id, _, _) => member_id == tx.user_id)
    kept_names = tx.keeps_rule("only staff can set someone else's name", only_own_name or is_staff)
    proved require kept_names

    is_own_exercise = exercises.all_changes(before.exercises, (_, was, now) => {
      is_staff
        and (was is none or was?.instructor_id == tx.user_id)
        and (now is none or now?.instructor_id == tx.user_id)
    })
      and earthquakes.all_changes(before.earthquakes, (id, _, _) => {
        before.instructor_of(id) == tx.user_id or after.instructor_of(id) == tx.user_id
      })
      and team_earthquakes.all_changes(before.team_earthquakes, (ids, _, _) => {
        before.instructor_of(ids.0) == tx.user_id
      })

    kept_ownership =
      tx.keeps_rule("only its own instructor can set or change an exercise", is_own_exercise)
    proved require kept_ownership

    is_fixed = exercises.all_changes(before.exercises, (_, was, now) => {
      was is none or was?.stage == :preparing or now?.setup == was?.setup
    })
      and earthquakes.all_changes(before.earthquakes, (id, _, _) => {
        before.stage_of(id) is none or before.stage_of(id) == :preparing
      })

    kept_plans = tx.keeps_rule("an exercise is fixed once it starts", is_fixed)
    proved require kept_plans

    moves_forward = exercises.all_changes(before.exercises, (_, was, now) => {
      match (was?.stage, now?.stage) {
        (some(:closed), _) => false
        (some(:running), stage) => stage == :running or stage == :closed
        (_, stage) => stage != :closed
      }
    })

    kept_stages = tx.keeps_rule("an exercise runs once, and stays closed", moves_forward)
    proved require kept_stages

    joins_fairly = enrollments.all_changes(before.enrollments, (ids, _, enrollment) => {
      is_instructor = before.instructor_of(ids.0) == tx.user_id
      if enrollment is none { is_instructor } else { ids.1 == tx.user_id and not is_instructor }
    })

    kept_joining = tx.keeps_rule(
      "students join by themselves, and only the instructor removes one",
      joins_fairly,
    )
    proved require kept_joining

    class_is_fixed =
      enrollments.all_changes(before.enrollments, (ids, _, _) => before.stage_of(ids.0) != :closed)
    kept_classes =
      tx.keeps_rule("nobody joins or leaves an exercise that has closed", class_is_fixed)
    proved require kept_classes

    by_owners = all_team_changes(before, after, (_, was, now) => {
      team_rules.distances_are_from(tx.user_id, was, now)
    })

    kept_senders = tx.keeps_rule("only a station's owner can enter its distance", by_owners)
    proved require kept_senders

    firsts_stay =
      all_team_changes(before, after, (_, was, now) => team_rules.keeps_firsts(was, now))
    kept_firsts = tx.keeps_rule("a first distance is never changed or removed", firsts_stay)
    proved require kept_firsts

    circles_stay = all_team_changes(before, after, (_, was, now) => {
      not was.may_compare() or team_rules.keeps_distances(was, now)
    })

    kept_circles = tx.keeps_rule("no distance is corrected once the circles appear", circles_stay)
    proved require kept_circles

    one_redo = all_team_changes(before, after, (_, was, now) => team_rules.keeps_redo(was, now))
    kept_redos = tx.keeps_rule("a team gets one redo", one_redo)
    proved require kept_redos

    by_members = all_team_changes(before, after, (_, was, now) => {
      team_rules.decisions_are_from(tx.user_id, was, now)
    })

    kept_decisions = tx.keeps_rule(
      "only a member decides for a team, once all of its distances are in",
      by_members,
    )
    proved require kept_decisions

    on_three =
      all_team_changes(before, after, (_, was, now) => team_rules.first_decides_on_three(was, now))
    kept_evidence = tx.keeps_rule("a team needs three distances to begin deciding", on_three)
    proved require kept_evidence

    by_instructor = all_team_changes(before, after, (id, was, now) => {
      team_rules.keeps_owners(was, now)
        or (before.instructor_of(id) == tx.user_id and not was.may_compare())
    })

    kept_seating = tx.keeps_rule(
      "only the instructor gives out stations, until a team has seen its circles",
      by_instructor,
    )
    proved require kept_seating

    in_time = all_team_changes(before, after, (id, was, now) => match before.stage_of(id) {
      some(:running) => true
      some(:preparing) => team_rules.adds_no_work(was, now)
      else => false
    })

    kept_timing = tx.keeps_rule("work is only taken while the exercise is running", in_time)
    proved require kept_timing

    // Stations can be freed later, and a team that's left short then waits for new members.
    begin_with_three = exercises.all_changes(before.exercises, (id, _, _) => {
      after.stage_of(id) != :running or before.stage_of(id) == :running or after.is_ready(id)
    })
      and teams.all_changes(before.teams, (ids, was, now) => {
        was is not none
          or now is not some(team)
          or after.stage_of(ids.0) == :preparing
          or team.seats.size >= 3
      })

    kept_sizes = tx.keeps_rule("a team starts with at least three members", begin_with_three)
    proved require kept_sizes

    // There are none to remove before the start, but a proof begins from any rows at all.
    earthquakes_stay = team_earthquakes.all_changes(before.team_earthquakes, (ids, was, now) => {
      match (was, now, before.stage_of(ids.0)) {
        (none, _, _) => teams.has(ids) and after.stage_of(ids.0) == :running
        (_, none, some(:running)) => not teams.has(ids)
        (_, none, some(:preparing)) => true
        else => false
      }
    })

    kept_earthquakes = tx.keeps_rule(
      "a running team's earthquake is drawn once, and never changes",
      earthquakes_stay,
    )
    proved require kept_earthquakes

    go_with_teams = exercises.all_changes(before.exercises, (id, _, _) => {
      after.stage_of(id) != :running
        or before.stage_of(id) == :running
        or teams.keys_in(:under(id)).all(ids => after.has_earthquake(ids))
    })
      and teams.all_changes(before.teams, (ids, was, now) => {
        after.stage_of(ids.0) != :running or match (was, now) {
          (none, _) => after.has_earthquake(ids)
          (_, none) => not team_earthquakes.has(ids)
          else => true
        }
      })

    kept_draws =
      tx.keeps_rule("a team begins with an earthquake, which goes when it does", go_with_teams)
    proved require kept_draws
  }

  // Unlike the rules above, these are also tested on all the rows that a new release starts with.
  fn invariants(before: State, after: State, edit checks: saved_state.Checks) {
    one_each = after.teams.all_changes(before.teams, (_, _, now) => {
      now is not some(team) or team_rules.has_one_station_each(team)
    })

    checks.guard_rule("each member has one station", one_each)

    are_enrolled = after.teams.all_changes(before.teams, (ids, _, now) => {
      now is not some(team)
        or team.seats.all((_, seat) => after.enrollments.has((ids.0, seat.student_id)))
    })
      and after.enrollments.all_changes(before.enrollments, (ids, _, now) => {
        now is not none or after.teams.count_by(it => it.member, ids) == 0
      })

    checks.guard_rule("a team's members have joined its exercise", are_enrolled)

    have_stations = all_teams_fit(before, after, team_rules.has_only_stations_of)
    kept_stations =
      checks.keeps_rule("a team's stations are ones that its exercise has", have_stations)
    proved require kept_stations

    are_on_grid = all_teams_fit(before, after, team_rules.is_on_grid_of)
    kept_locations = checks.keeps_rule("a team's location is on its exercise's grid", are_on_grid)
    proved require kept_locations

    have_owners = all_team_changes(before, after, (_, was, now) => {
      team_rules.redo_has_owner(now) or not team_rules.redo_has_owner(was)
    })

    kept_owners = checks.keeps_rule("a redo is for a station that has an owner", have_owners)
    proved require kept_owners

    // Those three only read what changed, which is enough to keep them true of every team.
    proved require if before.has_sound_teams() and checks.have_passed() { after.has_sound_teams() }

    are_apart = after.team_earthquakes.all_changes(before.team_earthquakes, (ids, _, now) => {
      now is none or after.is_far_from_others(ids)
    })

    kept_gaps = checks.keeps_rule("teams' epicenters are over twice the tolerance apart", are_apart)
    proved require kept_gaps

    // A proof can't get from that rule to all the rows that a release starts with, so this walks
    // them.
    starts_apart = before.team_earthquakes.size() > 0 or after.are_all_far_apart()
    checks.guard_rule("the saved teams' epicenters are apart too", starts_apart)
    proof grid.distances_are_mutual()
    proved require if before.has_distinct_earthquakes() and checks.have_passed() {
      after.has_distinct_earthquakes()
    }
  }
}

spec fn State.has_sound_teams(self) -> Bool {
  every ids: (Text, Int) {
    if @teams.row(ids) is some(team) {
      @exercises.row(ids.0) is some(exercise)
        and team_rules.has_only_stations_of(exercise.setup, team)
        and team_rules.is_on_grid_of(exercise.setup, team)
        and team_rules.redo_has_owner(team)
    }
  }
}

pub spec fn State.has_distinct_earthquakes(self) -> Bool {
  every ids: (Text, Int) { @team_earthquakes.row(ids) is none or @is_distinct(ids) }
}

spec fn State.is_distinct(self, ids: (Text, Int)) -> Bool {
  @exercises.row(ids.0) is some(exercise)
    and exercise.stage != :preparing
    and @is_drawn_apart(ids.0, ids.1, exercise.setup)
}

pub proof fn new_state_is_sound() {
  claim State {}.has_sound_teams() and State {}.has_distinct_earthquakes()
}

// Tests each team that changed, given its exercise's id. One that didn't exist, or no longer does,
// counts as empty.
fn all_team_changes(before: State, after: State, rule: fn(Str, Team, Team) -> Bool) -> Bool {
  after.teams.all_changes(
    before.teams,
    (ids, was, now) => rule(ids.0, was else Team {}, now else Team {}),
  )
}

// Tests each team that changed against its exercise's setup, and all of an exercise's teams if that
// changed. A proof starts from any rows at all, so a team that already didn't fit is let off. No
// such team can be saved, since a new one counts as having fitted.
fn all_teams_fit(before: State, after: State, fits: fn(Setup, Team) -> Bool) -> Bool {
  after.teams.all_changes(before.teams, (ids, was, now) => {
    now is not some(team)
      or after.is_fit(ids.0, team, fits)
      or (was is some(earlier) and not before.is_fit(ids.0, earlier, fits))
  })
    and after.exercises.all_changes(before.exercises, (id, was, now) => {
      was is none
        or was?.setup == now?.setup
        or after.teams.keys_in(:under(id))
          .all(ids => after.teams.get(ids) is not some(team) or after.is_fit(id, team, fits))
    })
}

fn State.is_fit(self, id: Str, team: Team, fits: fn(Setup, Team) -> Bool) -> Bool {
  @exercises.get(id) is some(exercise) and fits(exercise.setup, team)
}

// Whether an exercise has teams, and each has three members.
fn State.is_ready(self, id: Str) -> Bool {
  keys = @teams.keys_in(:under(id))
  not keys.is_empty() and keys.all(ids => @teams.get(ids) is some(team) and team.seats.size >= 3)
}

fn State.has_earthquake(self, ids: (Text, Int)) -> Bool {
  @team_earthquakes.has(ids) or @earthquake(ids.0).earthquakes == :one_for_all
}

fn State.are_all_far_apart(self) -> Bool {
  claim if result { @has_distinct_earthquakes() }

  @team_earthquakes.keys_in(:all).all(ids => @is_far_from_others(ids))
}

// Whether the team's exercise has started, and its epicenter would earn no marks for any other.
fn State.is_far_from_others(self, ids: (Text, Int)) -> Bool {
  claim result == @is_distinct(ids)

  exercise = @exercises.get(ids.0) else return false
  if exercise.stage == :preparing { return false }
  own = @team_epicenter(ids) else return false
  @team_earthquakes.keys_in(:under(ids.0)).all(other => {
    other == ids
      or @team_epicenter(other) is not some(theirs)
      or own.distance_to(theirs) > exercise.setup.location_tolerance * 2
  })
}

fn State.team_epicenter(self, ids: (Text, Int)) -> Point? {
  stored = try @team_earthquakes.get(ids)
  stored.read(private_rows.read_as(stored.owner))?.epicenter
}

fn State.instructor_of(self, id: Str) -> Text? { @exercises.get(id)?.instructor_id }
fn State.stage_of(self, id: Str) -> Stage? { @exercises.get(id)?.stage }
