// What the server saves, and the rules that it follows. Rows are held in memory, and each change is
// synced to a log on disk before the reply is sent.
part access

import server/backend { Staff }
import server/members
import server/saved_state
import server/store
import ./roles { Role }

// A form shows the message that follows each `where`.
pub type UserName = Text
  where not it.is_blank() and it.char_count() <= 100, "Enter a name of up to 100 characters."

pub type Title = Text
  where not it.is_blank() and it.char_count() <= 80, "Enter a title of up to 80 characters."

// Students join while an exercise is being prepared, and get their delays when it starts to run.
pub type Stage = preparing | running | closed

pub data Exercise { instructor_id: Text, title: Title, stage: Stage = :preparing }

pub data ExerciseIndexes { instructor: store.Index<Text> }

pub ExerciseIndexes is store.Indexes<Text, Exercise> {
  fn add_keys(edit self, _id: Text, exercise: Exercise) { @instructor.add(exercise.instructor_id) }
}

// Apart from the names, these tables can only be reached through access.stet.
pub type State {
  // By user id. Show these to others, and not email addresses.
  pub names: store.Table<Text, UserName> = store.Table(),
  exercises: store.Table<Text, Exercise, store.InMemory, ExerciseIndexes> = store.Table(),
}

pub State is store.Tables

pub const database = saved_state.Database<State>.new()

// Users sign in with an email address that they've shown is theirs. Their session is in a cookie.
pub const store_options: saved_state.Options = saved_state.Options {
  members: members.Options {
    token_transport: :cookie,
    names: :confirmed_emails,
    // So that an admin who leaves can be removed by another.
    top_role: Role.admin.rank(),
  },
}

pub State is saved_state.Stored {
  keeps_members = true
  keeps_jobs = true
  staff_role = Role.instructor.rank()  // The lowest rank for an export that takes `Staff`.

  // This runs after every change, whichever mutation, job or sign-up made it. If a rule is broken,
  // nothing is saved. state.tests breaks each rule on purpose.
  fn rules(before: State, after: State, edit tx: saved_state.Tx) {
    State { names, exercises } = after

    only_own_name = names.all_changes(before.names, (member_id, _, _) => member_id == tx.user_id)
    tx.guard_rule(
      "only staff can set someone else's name",
      only_own_name or tx.role >= Role.instructor.rank(),
    )

    is_own_exercise = exercises.all_changes(before.exercises, (_, was, now) => {
      (was is none or was?.instructor_id == tx.user_id)
        and (now is none or now?.instructor_id == tx.user_id)
        and tx.role >= Role.instructor.rank()
    })

    tx.guard_rule("only its own instructor can set or change an exercise", is_own_exercise)
  }
}
