// A student joins an exercise by its code, and then finds it in their list.
import server/backend { Tx, User }
import ./account
import ./join_code
import ./state { Stage, State }

pub data Joined { key id: Text, title: Text, instructor: Text, stage: Stage }

export query list(user: User, db: State) -> List<Joined> {
  db.joined_by(user).map(id => {
    exercise = db.attending(user, id).exercise
    instructor = account.name_of(db, exercise.instructor_id)
    Joined { id, title: exercise.setup.title, instructor, stage: exercise.stage }
  })
}

// Returns the exercise's id. Joining twice does no harm.
export mutation join(user: User, edit db: State, edit tx: Tx, code: Text) -> Text {
  email = tx.members.get(user.id)?.name else panic("the caller has an account")
  db.enroll(user, join_code.tidy(code), email)
}
