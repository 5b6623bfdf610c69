// One team's work, from its first distance to its location. Each step refuses in words that a
// student would understand, and claims exactly when it's accepted.
import calls
import ../share/corrections
import ../share/grid { Km, Point }
import ../share/setup { Station, least_stations, letter }

// A distance may be far too long for the grid. That's a mistake to be marked, and not refused.
pub type Distance = Km where 0 <= it <= 100_000, "Enter a distance from 0 to 100,000 km."

// A member's place at a station. `first` is the distance that's marked, and `correction` is the
// latest that they've sent in its place.
pub data Seat { student_id: Text, first: Distance? = none, correction: Distance? = none }
  where correction is none or first is not none

// The only one of a member's distances that their teammates may see, apart from a redo.
pub fn Seat.standing(self) -> Distance? { corrections.standing(@first, @correction) }

// A second distance is kept here, so that it can't take the place of the first.
pub data Redo { station: Station, asked_by: Text, distance: Distance? = none }

pub data Answer { point: Point, named_by: Text }

// A station that has no seat isn't used by this team.
pub data Team { seats: Map<Station, Seat> = Map(), redo: Redo? = none, answer: Answer? = none }
  where (redo is none and answer is none) or are_all_in(seats)

fn are_all_in(seats: Map<Station, Seat>) -> Bool {
  claim result == (seats.size > 0 and every _, seat in seats { seat.first is not none })

  seats.size > 0 and seats.all((_, seat) => seat.first is not none)
}

pub fn Team.owns(self, student_id: Str, station: Station) -> Bool {
  @seats.get(station)?.student_id == student_id
}

pub fn Team.has_member(self, student_id: Str) -> Bool {
  claim result == any _, seat in @seats { seat.student_id == student_id }

  @seats.any((_, seat) => seat.student_id == student_id)
}

pub fn Team.station_of(self, student_id: Str) -> Station? {
  claim if result is some(station) {
    @owns(student_id, station)
  } else {
    not @has_member(student_id)
  }

  // It depends on nothing but who sits where.
  claim result == @seats.keys().first_where(station => @owns(student_id, station))

  for station, seat in @seats {
    if seat.student_id == student_id { return station }
  }

  none
}

pub fn Team.is_all_in(self) -> Bool { are_all_in(@seats) }

// Until this is true, a team sees no circles and can take new members. An earlier build let a short
// team ask for a redo or name a location, and one that did goes on.
pub fn Team.may_compare(self) -> Bool {
  claim result == (@redo is not none or @answer is not none or (@seats.size >= 3 and @is_all_in()))

  @is_all_in() and (@seats.size >= least_stations or @redo is not none or @answer is not none)
}

// A station's second distance, if it was asked for and has been sent.
pub fn Team.redone(self, station: Station) -> Distance? {
  if @redo?.station == station { @redo?.distance } else { none }
}

pub fn Team.has_no_work(self) -> Bool {
  claim if result { not @may_compare() }

  @seats.all((_, seat) => seat.first is none) and @redo is none and @answer is none
}

// The instructor gives a station to a student, or frees it.
pub fn Team.set_owner(edit self, station: Station, owner: Text?) {
  claim succeeds == ((old @seats).get(station)?.first is none and not old @may_compare())
  claim if succeeds { @seats.get(station)?.student_id == owner }

  // It adds no distance, and leaves the other stations alone.
  claim if succeeds {
    every other, seat in @seats {
      if other == station { seat.first is none } else { (old @seats).get(other) == seat }
    }
  }

  if @seats.get(station)?.first is not none {
    fail calls.invalid("That station's distance is in, so it stays with its owner.")
  }

  if @may_compare() {
    fail calls.invalid("That team has seen its circles, so nobody can join it.")
  }

  match owner {
    some(student_id) => @seats[station] = Seat { student_id }
    none => _ = @seats.swap_remove(station)
  }
}

pub fn Team.send_first(edit self, student_id: Str, station: Station, distance: Distance) {
  claim succeeds == ((old @seats).get(station) == some(Seat { student_id, first: none }))
  claim if succeeds {
    @seats.get(station) == Seat { student_id, first: distance, correction: none }
  }

  @check_owner(student_id, station)
  if @seats.get(station)?.standing() is some(sent) {
    fail calls.invalid("You've already sent {sent} km for this station.")
  }

  // allow(slow-guard): a team with a distance still out has no redo or location, so Team's `where` stops before its loop.
  @seats[station] = Seat { student_id, first: distance }
}

pub fn Team.correct(edit self, student_id: Str, station: Station, distance: Distance) {
  spec first = (old @seats).get(station)?.first
  claim succeeds
    == (old @owns(student_id, station) and first is not none and not old @may_compare())
  claim if succeeds {
    @seats.get(station) == Seat { student_id, first, correction: distance }
  }

  @check_owner(student_id, station)
  sent = @seats.get(station)?.first
    else fail calls.invalid("You haven't sent a distance yet, so there's nothing to correct.")
  if @may_compare() {
    fail calls.invalid(
      "Your team's circles have appeared, so it's too late to correct your distance."
    )
  }

  @seats[station] = Seat { student_id, first: sent, correction: distance }
}

pub fn Team.ask_redo(edit self, student_id: Str, station: Station) {
  claim succeeds
    == (old @has_member(student_id)
      and old @may_compare()
      and old @redo is none
      and (old @seats).has(station))
  claim if succeeds { @redo == some(Redo { station, asked_by: student_id }) }

  @check_ready(student_id)
  if @redo is some(redo) {
    fail calls.invalid(
      "Your team has already used its one redo, on station {letter(redo.station)}."
    )
  }

  if not @seats.has(station) { fail calls.invalid("Nobody in your team has that station.") }
  @redo = Redo { station, asked_by: student_id }
}

pub fn Team.send_redo(edit self, student_id: Str, station: Station, distance: Distance) {
  claim succeeds
    == (old @owns(student_id, station)
      and old @redo is some(asked)
      and asked.station == station
      and asked.distance is none)
  claim if succeeds { @redo?.distance == distance }

  @check_owner(student_id, station)
  redo = @redo else fail not_asked()
  if redo.station != station { fail not_asked() }
  if redo.distance is some(sent) {
    fail calls.invalid("You've already sent {sent} km as your redo.")
  }

  @redo = Redo { ..redo, distance }
}

// A redo that's still awaited doesn't hold this up, since its owner may have left the room.
pub fn Team.name_location(edit self, student_id: Str, point: Point) {
  claim succeeds == (old @has_member(student_id) and old @may_compare())
  claim if succeeds { @answer?.point == point }

  @check_ready(student_id)
  @answer = Answer { point, named_by: student_id }
}

fn Team.check_owner(self, student_id: Str, station: Station) {
  if not @owns(student_id, station) {
    fail calls.forbidden("Station {letter(station)} isn't yours, so you can't enter its distance.")
  }
}

fn Team.check_ready(self, student_id: Str) {
  if not @has_member(student_id) { fail calls.forbidden("You aren't in this team.") }
  if not @is_all_in() {
    fail calls.invalid("Wait until everyone in your team has sent a distance.")
  }

  if not @may_compare() {
    fail calls.invalid("It takes three circles to fix a point, so wait until your team has three.")
  }
}

fn not_asked() -> calls.CallError {
  calls.invalid("Your team hasn't asked you to redo your distance.")
}
