// Who is in an exercise, as its instructor sees it. Nothing here gives the epicenter away, so the
// screen that shows it can be projected.
import server/backend { Staff }
import ./account
import ./state { Stage, State }

pub data Student { key id: Text, name: Text, email: Text }

pub data Roster { title: Text, stage: Stage, code: Text, waiting: List<Student> }

export query show(staff: Staff, db: State, id: Text) -> Roster {
  teaching = db.teaching(staff, id)
  var waiting = db.students(teaching).map((student_id, enrollment) => Student {
    id: student_id,
    name: account.name_of(db, student_id),
    email: enrollment.email,
  })

  waiting.sort_by(student => student.name.lower_ascii())
  exercise = teaching.exercise
  Roster { title: exercise.setup.title, stage: exercise.stage, code: exercise.code, waiting }
}

// For someone who joined by mistake.
export mutation remove(staff: Staff, edit db: State, id: Text, student_id: Text) {
  db.remove_student(db.teaching(staff, id), student_id)
}
