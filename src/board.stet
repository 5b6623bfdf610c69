// A team's circles and what it has decided, as they're shown once all of its distances are in.
import ../share/grid { Km, Point }
import ../share/setup { Station }
import ./account
import ./state { State }
import ./team { Team }

// `radius` is the distance that now stands. If that's a redo, `replaced` is the first.
pub data Circle { key station: Station, owner: Text, radius: Km, replaced: Km? }

pub data AskedRedo { station: Station, asked_by: Text, is_sent: Bool }
pub data Location { point: Point, named_by: Text }
pub data Board { circles: List<Circle>, redo: AskedRedo?, location: Location? }

pub fn of(db: State, team: Team) -> Board {
  Board {
    circles: team.stations().filter_map(station => circle(db, team, station)),
    redo: team.redo.map(redo => AskedRedo {
      station: redo.station,
      asked_by: account.name_of(db, redo.asked_by),
      is_sent: redo.distance is not none,
    }),
    location: team.answer.map(answer => Location {
      point: answer.point,
      named_by: account.name_of(db, answer.named_by),
    }),
  }
}

fn circle(db: State, team: Team, station: Station) -> Circle? {
  seat = try team.seats.get(station)
  (owner, first) = (account.name_of(db, seat.student_id), try seat.first)
  match team.redone(station) {
    some(second) => Circle { station, owner, radius: second, replaced: first }
    none => Circle { station, owner, radius: first, replaced: none }
  }
}
