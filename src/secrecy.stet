// A proof that a student's worksheet doesn't give the epicenter away. Nothing calls this.
part of state

// Until an exercise closes, moving its epicenter anywhere that gives a student the same delay makes
// no difference to their worksheet.
pub fn hides_epicenter(edit db: State, user: User, id: Text, elsewhere: Point) -> Bool
    fails nothing {
  claim result

  attending = db.attending(user, id) catch _ { return true }
  if attending.exercise.stage == :closed { return true }
  (delay, sheet) = (db.own_delay(attending), worksheet.show(user, db, id) catch _ { return false })

  db.earthquakes.put(id, Private(attending.exercise.instructor_id, Earthquake {
    epicenter: elsewhere,
  }))

  db.own_delay(attending) != delay
    or (worksheet.show(user, db, id) catch _ { return false }) == sheet
}
