// Setting an exercise, and taking it through its stages.
import calls { Edit }
import server/backend { Staff, Tx }
import ../share/setup { Plan, Setup, least_stations }
import ./drawing
import ./join_code
import ./marking
import ./state { Exercise, Stage, State }

pub data Listed { key id: Text, title: Text, stage: Stage, student_count: Int }

export query list(staff: Staff, db: State) -> List<Listed> {
  db.set_by(staff).map(id => {
    teaching = db.teaching(staff, id)
    Exercise { setup: Setup { title, .. }, stage, .. } = teaching.exercise
    Listed { id, title, stage, student_count: db.student_count(teaching) }
  })
}

export query plan(staff: Staff, db: State, id: Text) -> Plan {
  claim succeeds == (db.saved_exercise(id)?.instructor_id == staff.id)
  claim if succeeds { db.is_saved_plan(id, result) }

  db.plan(db.teaching(staff, id))
}

// Returns the new exercise's id.
export mutation create(_: Staff, edit db: State, edit tx: Tx, new_plan: Plan) -> Text {
  check_layout(new_plan)
  id = tx.new_id()
  code = join_code.from_seed(tx.new_id())
  db.add_exercise(tx, id, code, new_plan)
  id
}

export mutation revise(
  _: Staff,
  edit db: State,
  edit tx: Tx,
  id: Text,
  change: Edit<Plan>,
) -> Plan {
  teaching = db.managing(tx, id)
  teaching.exercise.check_not_started("it can't be changed")
  new_plan = change.over(db.plan(teaching))
  check_layout(new_plan)
  db.save_plan(teaching, new_plan)

  // Whoever had a station that's gone goes back to wait.
  db.free_stations(teaching, from: new_plan.setup.stations.size)
  new_plan
}

// Gives each team member their delay, from their team's own earthquake if the plan asks for that.
export mutation start(_: Staff, edit db: State, edit tx: Tx, id: Text) {
  spec may_start = (old db).saved_exercise(id) is some(was)
    and was.instructor_id == old tx.user_id
    and was.stage == :preparing
    and (any number: Int { (old db).saved_team(id, number) is not none })
    and every number: Int {
      (old db).saved_team(id, number) is not some(team) or team.seats.size >= 3
    }

  // The one other reason to refuse is that a draw finds no room.
  claim succeeds == (may_start and not (drawing.draw returned none))
  claim if (old db).saved_choice(id) == :one_for_all { succeeds == may_start }
  claim if succeeds { db.saved_exercise(id)?.stage == :running }

  teaching = db.managing(tx, id)
  teaching.exercise.check_not_started("there's no need to start it again")
  teams = db.teams_in(teaching)
  if teams.is_empty() { fail calls.invalid("Make at least one team first.") }
  for number, team in teams {
    if team.seats.size < least_stations {
      fail calls.invalid(
        "Team {number} needs at least three members, since it takes three circles to fix a point."
      )
    }
  }

  prove db.saved_team(id, teams.keys()[0]) is not none
  if not db.draw_earthquakes(teaching, teams.keys(), seed: tx.new_id()) {
    fail calls.invalid(
      "There isn't room to give every team its own earthquake. Try a wider spread, a smaller location tolerance or fewer teams."
    )
  }

  db.set_stage(teaching, :running)
}

// Ends the work, and shows the students the epicenter and their marks.
export mutation close(_: Staff, edit db: State, edit tx: Tx, id: Text) {
  claim succeeds
    == ((old db).saved_exercise(id) is some(was)
      and was.instructor_id == old tx.user_id
      and was.stage == :running)
  claim if succeeds { db.saved_exercise(id)?.stage == :closed }

  teaching = db.managing(tx, id)
  teaching.exercise.check_running()
  db.set_stage(teaching, :closed)
}

export mutation delete(_: Staff, edit db: State, edit tx: Tx, id: Text) {
  teaching = db.managing(tx, id)
  teaching.exercise.check_not_started("it can't be deleted")
  db.remove_exercise(teaching)
}

fn check_layout(proposed: Plan) {
  claim if succeeds { proposed.key_at_star().rewards_right_circles() }
  claim if succeeds { marking.rewards_no_station(proposed.key_at_star()) }

  Plan { setup: layout, epicenter, .. } = proposed
  if setup.layout_problem(layout.grid_size, layout.stations, epicenter, layout.location_tolerance)
      is some(problem) {
    fail calls.invalid(problem)
  }

  proof setup.no_lookalike_is_enough(proposed.key_at_star())
}
