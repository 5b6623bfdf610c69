// A team's circles and what it has decided, as they're shown once it may compare them.
import ../share/grid { Km, Point }
import ../share/setup { Station, most_stations }
import ./account
import ./state { State }
import ./team { Team }

// `radius` is the distance that now stands. If that's a redo, `replaced` is the one that the team
// saw before. Nothing here says whether a distance was corrected.
pub data Circle { key station: Station, owner: Text, radius: Km, replaced: Km? }

pub data AskedRedo { station: Station, asked_by: Text, is_sent: Bool }
pub data Location { point: Point, named_by: Text }
pub data Board { circles: List<Circle>, redo: AskedRedo?, location: Location? }

pub fn of(db: State, team: Team) -> Board {
  claim result.shows(db, team)
  claim if team.may_compare() { result.has_three_circles_or_a_decision() }

  Board {
    circles: circles(db, team),
    redo: team.redo.map(redo => AskedRedo {
      station: redo.station,
      asked_by: account.name_of(db, redo.asked_by),
      is_sent: redo.distance is not none,
    }),
    location: team.answer.map(answer => Location {
      point: answer.point,
      named_by: account.name_of(db, answer.named_by),
    }),
  }
}

fn circles(db: State, team: Team) -> List<Circle> {
  claim are_circles_of(result, db, team)
  claim result == circles_before(db, team, most_stations)
  claim if team.is_all_in() and team.seats.size >= 3 { result.size >= 3 }

  var found = List<Circle>()
  for station in 0..most_stations {
    invariant found == circles_before(db, team, station)
    invariant every earlier in found {
      earlier.station < station and earlier.is_drawn_for(db, team)
    }

    invariant every done, seat in team.seats {
      done >= station or seat.first is none or any earlier in found { earlier.station == done }
    }

    if circle(db, team, station) is some(drawn) { found.push(drawn) }
  }

  spec stations = team.seats.keys()
  prove if team.is_all_in() and team.seats.size >= 3 {
    (any circle in found { circle.station == stations[0] })
      and (any circle in found { circle.station == stations[1] })
      and (any circle in found { circle.station == stations[2] })
  }

  found
}

fn circle(db: State, team: Team, station: Station) -> Circle? {
  seat = try team.seats.get(station)
  (owner, standing) = (account.name_of(db, seat.student_id), try seat.standing())
  match team.redone(station) {
    some(second) => Circle { station, owner, radius: second, replaced: standing }
    none => Circle { station, owner, radius: standing, replaced: none }
  }
}

// ## What a board has to show

// Whether this has the team's own circles, redo and location.
pub spec fn Board.shows(self, db: State, team: Team) -> Bool {
  opaque
  are_circles_of(@circles, db, team)
    and match team.redo {
      none => @redo is none
      some(redo) => @redo is some(shown)
        and shown.station == redo.station
        and shown.asked_by == db.saved_name(redo.asked_by)
        and shown.is_sent == (redo.distance is not none)
    }
    and match team.answer {
      none => @location is none
      some(answer) => @location is some(shown)
        and shown.point == answer.point
        and shown.named_by == db.saved_name(answer.named_by)
    }
}

pub spec fn Board.has_three_circles_or_a_decision(self) -> Bool {
  opaque
  @circles.size >= 3 or @redo is not none or @location is not none
}

// There's one circle for each distance, in the order of the stations.
spec fn are_circles_of(drawn: [Circle], db: State, team: Team) -> Bool {
  (every circle in drawn { circle.is_drawn_for(db, team) })
    and (every i in 1..drawn.size { drawn[i - 1].station < drawn[i].station })
    and (every station, seat in team.seats {
      seat.first is none or any circle in drawn { circle.station == station }
    })
}

// A circle has its owner's correction, or else their first distance, unless the redo was sent for
// that very station.
spec fn Circle.is_drawn_for(self, db: State, team: Team) -> Bool {
  team.seats.get(@station) is some(seat)
    and seat.first is some(first)
    and @owner == db.saved_name(seat.student_id)
    and if team.redo is some(redo) and redo.station == @station and redo.distance is some(second) {
      @radius == second and @replaced == (seat.correction else first)
    } else {
      @radius == (seat.correction else first) and @replaced is none
    }
}

// ## What a board hides

spec fn circles_before(db: State, team: Team, end: Int) -> [Circle] {
  decreases max(end, 0)

  station = Station.of(end - 1) else return []
  circles_before(db, team, station)
    + if circle(db, team, station) is some(last) { [last] } else { [] }
}

// Two teams have the same circles if the same distances stand in both, however those came about.
pub proof fn rests_on_standing_distances(db: State, other_db: State, team: Team, other: Team) {
  require identical(db.names, other_db.names) and team.redo == other.redo
  require every station: Station {
    team.seats.get(station)?.student_id == other.seats.get(station)?.student_id
      and team.seats.get(station)?.standing() == other.seats.get(station)?.standing()
  }

  claim of(db, team).circles == of(other_db, other).circles

  prove every station: Station {
    circle(db, team, station) == circle(other_db, other, station)
  }
}
