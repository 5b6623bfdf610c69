// How a team may change, as rules.stet tests it. Each function compares a team as it `was` with the
// team as it is `now`, and knows nothing of the steps in team.stet that it judges.
import ../share/setup { Setup }
import ./team { Team }

// Every new distance, whether a first, a correction or a redo, is for a station that was already
// this user's.
pub fn distances_are_from(user_id: Str, was: Team, now: Team) -> Bool {
  seats_are_theirs = every station, seat in now.seats {
    seat.first is none
      or was.seats.get(station) == seat
      or was.seats.get(station)?.student_id == user_id
  }

  redo = now.redo else return seats_are_theirs
  seats_are_theirs
    and (redo.distance is none
      or was.redo == redo
      or was.seats.get(redo.station)?.student_id == user_id)
}

pub fn keeps_firsts(was: Team, now: Team) -> Bool {
  every station, seat in was.seats {
    seat.first is none
      or (now.seats.get(station) is some(kept)
        and kept.student_id == seat.student_id
        and kept.first == seat.first)
  }
}

// A seat whose distance is in stays just as it is, so it gets no new correction either. A redo's
// distance isn't in a seat, and is left to `keeps_redo`.
pub fn keeps_sent_seats(was: Team, now: Team) -> Bool {
  every station, seat in was.seats { seat.first is none or now.seats.get(station) == seat }
}

// A redo is never taken back or moved to another station, and its distance is sent once.
pub fn keeps_redo(was: Team, now: Team) -> Bool {
  asked = was.redo else return true
  redo = now.redo else return false
  redo.station == asked.station
    and redo.asked_by == asked.asked_by
    and (asked.distance is none or redo.distance == asked.distance)
}

// A new redo or location is in this user's name, and they're in a team whose distances were all in.
pub fn decisions_are_from(user_id: Str, was: Team, now: Team) -> Bool {
  may_decide = was.is_all_in() and was.has_member(user_id)
  asks = was.redo is none and now.redo is not none
  (not asks or (may_decide and now.redo?.asked_by == user_id))
    and (now.answer == was.answer or (may_decide and now.answer?.named_by == user_id))
}

// A team's first redo or location rests on three distances or more.
pub fn first_decides_on_three(was: Team, now: Team) -> Bool {
  was.redo is not none
    or was.answer is not none
    or (now.redo is none and now.answer is none)
    or (was.seats.size >= 3 and every _, seat in was.seats { seat.first is not none })
}

pub fn adds_no_work(was: Team, now: Team) -> Bool {
  now.redo == was.redo and now.answer == was.answer and adds_no_distance(was, now)
}

// Each seat that has a distance was already just as it is.
fn adds_no_distance(was: Team, now: Team) -> Bool {
  every station, seat in now.seats { seat.first is none or was.seats.get(station) == seat }
}

pub fn keeps_owners(was: Team, now: Team) -> Bool {
  (every station, seat in was.seats { now.seats.get(station)?.student_id == seat.student_id })
    and every station, _ in now.seats { was.seats.has(station) }
}

pub fn has_one_station_each(team: Team) -> Bool {
  every station, seat in team.seats {
    every other, other_seat in team.seats {
      station == other or seat.student_id != other_seat.student_id
    }
  }
}

pub fn has_only_stations_of(setup: Setup, team: Team) -> Bool {
  every station, _ in team.seats { station < setup.stations.size }
}

pub fn is_on_grid_of(setup: Setup, team: Team) -> Bool {
  point = team.answer?.point else return true
  point.east.units <= 10 * setup.grid_size and point.north.units <= 10 * setup.grid_size
}

pub fn redo_has_owner(team: Team) -> Bool {
  team.redo is not some(redo) or team.seats.has(redo.station)
}
