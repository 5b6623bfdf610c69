// What the server saves. rules.stet says how that may change, and access.stet who may see it. Rows
// are held in memory, and each change is synced to a log on disk before the reply is sent.
part access
part facts
part rules
part secrecy

import calls
import server/backend { Staff, User }
import server/members
import server/private_rows { Private }
import server/saved_state
import server/store
import ../share/grid { Point }
import ../share/setup { AnswerKey, Earthquakes, Plan, Setup, Spread, Station }
import ../share/waves { Seconds }
import ./board
import ./drawing
import ./marking
import ./roles { Role }
import ./team { Seat, Team }
import ./team_rules
import ./worksheet

// A form shows the message that follows each `where`.
pub type UserName = Text
  where not it.is_blank() and it.char_count() <= 100, "Enter a name of up to 100 characters."

// Students join while an exercise is being prepared, and get their delays when it starts to run.
pub type Stage = preparing | running | closed

pub data Exercise { instructor_id: Text, code: Text, setup: Setup, stage: Stage = :preparing }

pub fn Exercise.check_not_started(self, consequence: Str) {
  if @stage != :preparing {
    fail calls.invalid("This exercise has started, so {consequence}.")
  }
}

pub fn Exercise.check_not_closed(self) {
  if @stage == :closed { fail calls.invalid("This exercise has closed.") }
}

pub fn Exercise.check_running(self) {
  if @stage == :preparing { fail calls.invalid("This exercise hasn't started yet.") }
  @check_not_closed()
}

pub data ExerciseIndexes { instructor: store.Index<Text>, code: store.Index<Text> }

pub ExerciseIndexes is store.Indexes<Text, Exercise> {
  fn add_keys(edit self, _id: Text, exercise: Exercise) {
    @instructor.add(exercise.instructor_id)
    @code.add_unique(exercise.code)
  }
}

// The address lets an instructor tell two students of one name apart.
pub data Enrollment { email: Text }

pub data EnrollmentIndexes { student: store.Index<Text> }

pub EnrollmentIndexes is store.Indexes<(Text, Text), Enrollment> {
  fn add_keys(edit self, ids: (Text, Text), _enrollment: Enrollment) { @student.add(ids.1) }
}

// A student is found by their exercise's id and their own. That key is unique, so nobody is in two
// of an exercise's teams.
pub data TeamIndexes { member: store.Index<(Text, Text)> }

pub TeamIndexes is store.Indexes<(Text, Int), Team> {
  fn add_keys(edit self, ids: (Text, Int), team: Team) {
    claim every key: (Text, Text) {
      @member.has(key)
        == ((old @member).has(key)
          or (key.0 == ids.0 and any _, seat in team.seats { seat.student_id == key.1 }))
    }

    for _, seat in team.seats { @member.add_unique((ids.0, seat.student_id)) }
  }
}

// The part of a plan that's hidden from students.
pub data Earthquake { epicenter: Point, earthquakes: Earthquakes = :one_for_all }

pub data TeamEarthquake { epicenter: Point }

// Apart from the names, these tables can only be reached through access.stet.
pub type State {
  // By user id. Show these to others, and not email addresses.
  pub names: store.Table<Text, UserName> = store.Table(),
  exercises: store.Table<Text, Exercise, store.InMemory, ExerciseIndexes> = store.Table(),

  // By exercise. Each is owned by the exercise's instructor.
  earthquakes: store.Table<Text, Private<Earthquake>> = store.Table(),

  // By exercise and student.
  enrollments: store.Table<(Text, Text), Enrollment, store.InMemory, EnrollmentIndexes> =
    store.Table(),

  // By exercise and the team's number.
  teams: store.Table<(Text, Int), Team, store.InMemory, TeamIndexes> = store.Table(),

  // By the same key, for teams that have their own earthquakes. The instructor owns these too.
  team_earthquakes: store.Table<(Text, Int), Private<TeamEarthquake>> = store.Table(),
}

pub State is store.Tables

pub const database = saved_state.Database<State>.new()

// Users sign in with an email address that they've shown is theirs. Their session is in a cookie.
pub const store_options: saved_state.Options = saved_state.Options {
  members: members.Options {
    token_transport: :cookie,
    names: :confirmed_emails,
    top_role: Role.admin.rank(),  // so that an admin who leaves can be removed by another
  },
}
