// An instructor forms teams, and says who has which station.
import calls { Seen }
import server/backend { Staff, Tx }
import ../share/setup { Station, letter }
import ./dealing { TeamSize }
import ./roster { Place }
import ./state { State, Teaching }

// Makes new teams of the students who are waiting, which suits a group of latecomers too.
export mutation deal(_: Staff, edit db: State, edit tx: Tx, id: Text, size: TeamSize) {
  teaching = db.managing(tx, id)
  teaching.exercise.check_not_closed()
  stations = teaching.exercise.setup.stations.size
  dealt = dealing.deal(db.waiting(teaching), stations, size, seed: tx.new_id())
  if dealt.is_empty() {
    fail calls.invalid("It takes three waiting students to make a team.")
  }

  last_number = db.teams_in(teaching).keys().max() else 0
  numbers = List.filled_by(dealt.size, i => last_number + 1 + i)
  if teaching.exercise.stage == :running
      and not db.draw_earthquakes(teaching, numbers, seed: tx.new_id()) {
    fail calls.invalid(
      "There isn't room to give every new team its own earthquake. Try larger teams, or give these students free stations."
    )
  }

  db.add_teams(teaching, numbers, dealt)
}

// Sends everyone back to wait.
export mutation clear(_: Staff, edit db: State, edit tx: Tx, id: Text) {
  teaching = db.managing(tx, id)
  teaching.exercise.check_not_started("its teams can't be cleared")
  db.free_stations(teaching, from: 0)
}

// Gives a station to a student, or frees it. It's one change, so that a team that's only waiting
// for an absent member doesn't see its circles before the new one has sent theirs.
export mutation assign(
  _: Staff,
  edit db: State,
  edit tx: Tx,
  id: Text,
  seen: Seen<Place>,
  student_id: Text?,
) {
  teaching = db.managing(tx, id)
  teaching.exercise.check_not_closed()
  (number, station) = (seen.value.team, seen.value.station)
  team = db.team_in(teaching, number) else fail calls.invalid("That team no longer exists.")
  if station >= teaching.exercise.setup.stations.size {
    fail calls.invalid("This exercise has no station {letter(station)}.")
  }

  seen.check_unchanged(roster.place(db, teaching, number, team, station))

  if student_id is some(newcomer) {
    if db.enrollment(teaching, newcomer) is none {
      fail calls.invalid("That student is no longer in this exercise.")
    }

    // Before the start, a student who has another station trades it for this one.
    if db.station_of(teaching, newcomer) is some((their_team, their_station)) {
      teaching.exercise.check_not_started("only a waiting student can be given a station")
      db.set_owner(teaching, their_team, their_station, team.seats.get(station)?.student_id)
    }
  }

  db.set_owner(teaching, number, station, student_id)
}

// For someone who joined by mistake.
export mutation remove(_: Staff, edit db: State, edit tx: Tx, id: Text, student_id: Text) {
  teaching = db.managing(tx, id)
  teaching.exercise.check_not_closed()
  if db.station_of(teaching, student_id) is not none {
    fail calls.invalid("That student has a station, so free it first.")
  }

  db.remove_student(teaching, student_id)
}
