// An instructor's exercises.
import server/backend { Staff }
import ./state { Stage, State }

pub data Listed { key id: Text, title: Text, stage: Stage }

export query list(staff: Staff, db: State) -> List<Listed> {
  db.exercises_set_by(staff)
    .map(((id, exercise)) => Listed { id, title: exercise.title, stage: exercise.stage })
}
