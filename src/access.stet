// Who may see and do what. State's tables are private, so queries and mutations get their rows from
// these functions, and don't test the caller themselves.
part of state

// The exercises that an instructor has set, newest first, with their ids.
pub fn State.exercises_set_by(self, staff: Staff) -> List<(Text, Exercise)> {
  @exercises
    .all_with_key(it => it.instructor, staff.id)
    .reversed()
    .map(row => (row.key(), row.value()))
}
