// What's saved, as claims read it. These go straight to the tables, and share nothing with the
// functions in access.stet that they judge. No code that runs can call them.
part of state

pub spec fn State.saved_name(self, user_id: Str) -> Text { @names.row(user_id) else "" }
pub spec fn State.saved_exercise(self, id: Str) -> Exercise? { @exercises.row(id) }
pub spec fn State.saved_team(self, id: Str, number: Int) -> Team? { @teams.row((id, number)) }

pub spec fn State.saved_star(self, id: Str) -> Point? {
  stored = try @earthquakes.row(id)
  stored.read(private_rows.read_as(stored.owner))?.epicenter
}

pub spec fn State.saved_choice(self, id: Str) -> Earthquakes? {
  stored = try @earthquakes.row(id)
  stored.read(private_rows.read_as(stored.owner))?.earthquakes
}

pub spec fn State.drawn_epicenter(self, id: Str, number: Int) -> Point? {
  stored = try @team_earthquakes.row((id, number))
  stored.read(private_rows.read_as(stored.owner))?.epicenter
}

// Whether this team has its own epicenter, which would earn no marks for any other that has.
pub spec fn State.is_drawn_apart(self, id: Str, number: Int, setup: Setup) -> Bool {
  @drawn_epicenter(id, number) is some(own) and every other: Int {
    other == number
      or @drawn_epicenter(id, other) is not some(theirs)
      or own.distance_to(theirs) > setup.location_tolerance * 2
  }
}

// The class's epicenter, or else the one that was drawn for this team.
pub spec fn State.saved_epicenter(self, id: Str, number: Int) -> Point? {
  if @saved_choice(id) == :one_for_all { @saved_star(id) } else { @drawn_epicenter(id, number) }
}

pub spec fn State.is_saved_plan(self, id: Str, plan: Plan) -> Bool {
  @saved_exercise(id) is some(exercise)
    and identical(exercise.setup, plan.setup)
    and @saved_star(id) == plan.epicenter
    and @saved_choice(id) == plan.earthquakes
}

pub spec fn State.saved_email(self, id: Str, student_id: Str) -> Text? {
  @enrollments.row((id, student_id))?.email
}

pub spec fn State.has_joined(self, id: Str, student_id: Str) -> Bool {
  @enrollments.row((id, student_id)) is not none
}

pub spec fn State.is_seated_at(self, id: Str, student_id: Str, number: Int, station: Int) -> Bool {
  @saved_team(id, number) is some(team)
    and any owned, seat in team.seats { owned == station and seat.student_id == student_id }
}

pub spec fn State.is_in_team(self, id: Str, student_id: Str, number: Int) -> Bool {
  @saved_team(id, number) is some(team)
    and any _, seat in team.seats { seat.student_id == student_id }
}

pub spec fn State.has_no_station(self, id: Str, student_id: Str) -> Bool {
  every number: Int { not @is_in_team(id, student_id, number) }
}

// Whether the exercise is running, and the student has joined it and is in the team with this
// number.
pub spec fn State.is_working_in(self, id: Str, student_id: Str, number: Int) -> Bool {
  @saved_exercise(id)?.stage == :running
    and @has_joined(id, student_id)
    and @is_in_team(id, student_id, number)
}

// Whether this is the delay, to the nearest hundredth, from a team's epicenter to a station.
pub spec fn State.is_delay_at(self, id: Str, number: Int, station: Int, delay: Seconds) -> Bool {
  @saved_exercise(id) is some(exercise)
    and @saved_epicenter(id, number) is some(epicenter)
    and exercise.setup.stations.get(station) is some(point)
    and exercise.setup.rule.is_nearest_delay(delay, epicenter, point)
}
