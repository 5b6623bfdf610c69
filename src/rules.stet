// The rules that every change has to follow, whichever mutation, job or sign-up made it. If one is
// broken, nothing is saved. state.tests breaks each of them on purpose.
part of state

pub State is saved_state.Stored {
  keeps_members = true
  keeps_jobs = true
  staff_role = Role.instructor.rank()  // The lowest rank for an export that takes `Staff`.

  fn rules(before: State, after: State, edit tx: saved_state.Tx) {
    State { names, exercises, earthquakes, enrollments } = after
    is_staff = tx.role >= Role.instructor.rank()

    only_own_name = names.all_changes(before.names, (member_id, _, _) => member_id == tx.user_id)
    tx.guard_rule("only staff can set someone else's name", only_own_name or is_staff)

    is_own_exercise = exercises.all_changes(before.exercises, (_, was, now) => {
      is_staff
        and (was is none or was?.instructor_id == tx.user_id)
        and (now is none or now?.instructor_id == tx.user_id)
    })
      and earthquakes.all_changes(before.earthquakes, (id, _, _) => {
        before.instructor_of(id) == tx.user_id or after.instructor_of(id) == tx.user_id
      })

    tx.guard_rule("only its own instructor can set or change an exercise", is_own_exercise)

    is_fixed = exercises.all_changes(before.exercises, (_, was, now) => {
      was is none or was?.stage == :preparing or now?.setup == was?.setup
    })
      and earthquakes.all_changes(before.earthquakes, (id, _, _) => {
        before.stage_of(id) is none or before.stage_of(id) == :preparing
      })

    tx.guard_rule("an exercise is fixed once it starts", is_fixed)

    joins_fairly = enrollments.all_changes(before.enrollments, (ids, _, enrollment) => {
      is_instructor = before.instructor_of(ids.0) == tx.user_id
      if enrollment is none { is_instructor } else { ids.1 == tx.user_id and not is_instructor }
    })

    tx.guard_rule("students join by themselves, and only the instructor removes one", joins_fairly)
  }
}

fn State.instructor_of(self, id: Str) -> Text? { @exercises.get(id)?.instructor_id }
fn State.stage_of(self, id: Str) -> Stage? { @exercises.get(id)?.stage }
