// Setting an exercise, and taking it through its stages.
import calls { Edit }
import server/backend { Staff, Tx }
import ../share/setup { Plan, Setup }
import ./join_code
import ./state { Exercise, Stage, State }

pub data Listed { key id: Text, title: Text, stage: Stage, student_count: Int }

export query list(staff: Staff, db: State) -> List<Listed> {
  db.set_by(staff).map(id => {
    teaching = db.teaching(staff, id)
    Exercise { setup: Setup { title, .. }, stage, .. } = teaching.exercise
    Listed { id, title, stage, student_count: db.students(teaching).size }
  })
}

export query plan(staff: Staff, db: State, id: Text) -> Plan { db.plan(db.teaching(staff, id)) }

// Returns the new exercise's id.
export mutation create(staff: Staff, edit db: State, edit tx: Tx, new_plan: Plan) -> Text {
  check_layout(new_plan)
  id = tx.new_id()
  db.add_exercise(staff, id, join_code.from_seed(tx.new_id()), new_plan)
  id
}

export mutation revise(staff: Staff, edit db: State, id: Text, change: Edit<Plan>) -> Plan {
  teaching = db.teaching(staff, id)
  check_not_started(teaching.exercise, "changed")
  new_plan = change.over(db.plan(teaching))
  check_layout(new_plan)
  db.save_plan(teaching, new_plan)
  new_plan
}

export mutation delete(staff: Staff, edit db: State, id: Text) {
  teaching = db.teaching(staff, id)
  check_not_started(teaching.exercise, "deleted")
  db.remove_exercise(teaching)
}

fn check_layout(proposed: Plan) {
  Plan { setup: layout, epicenter } = proposed
  if setup.layout_problem(layout.grid_size, layout.stations, epicenter) is some(problem) {
    fail calls.invalid(problem)
  }
}

fn check_not_started(exercise: Exercise, verb: Str) {
  if exercise.stage != :preparing {
    fail calls.invalid("This exercise has started, so it can't be {verb}.")
  }
}
