// Who is in an exercise and how far each team has got, as its instructor sees it. Nothing here
// gives the epicenter away, so the screen that shows it can be projected.
import unicode
import server/backend { Staff }
import server/private_rows
import ../share/setup { Station }
import ./account
import ./state { Stage, State, Teaching }
import ./team { Team }

pub data Student { key id: Text, name: Text, email: Text }

// One of a team's stations, which is free if it has no owner.
pub data Place { team: Int, station: Station, owner: Student?, is_in: Bool }

pub type Progress = calculating | comparing | redoing | located

pub data ListedTeam { key number: Int, places: List<Place>, progress: Progress }

pub data Roster {
  title: Text,
  stage: Stage,
  code: Text,
  station_count: Int,
  teams: List<ListedTeam>,
  waiting: List<Student>,
  namesakes: List<Text>,  // the ids of those who have the same name as a classmate
}

export query show(staff: Staff, db: State, id: Text) -> Roster {
  claim succeeds == (db.saved_exercise(id)?.instructor_id == staff.id)
  claim never uses private_rows.read_as

  teaching = db.teaching(staff, id)
  exercise = teaching.exercise
  station_count = exercise.setup.stations.size
  teams = db.teams_in(teaching).map((number, team) => ListedTeam {
    number,
    places: List.filled_by(station_count, station => place(db, teaching, number, team, station)),
    progress: progress(team),
  })

  waiting = db.waiting(teaching).map(student_id => student(db, teaching, student_id))
  seated = teams.flat_map(team => team.places.filter_map(it => it.owner))
  Roster {
    title: exercise.setup.title,
    stage: exercise.stage,
    code: exercise.code,
    station_count,
    teams,
    waiting: waiting.sorted_by(it => it.name.lower_ascii()),
    namesakes: namesakes(seated + waiting),
  }
}

fn namesakes(students: [Student]) -> List<Text> {
  var by_name = Map<Text, List<Text>>()
  for it in students {
    // A browser shows a run of spaces as one.
    by_name.get_or_insert(unicode.name_key(it.name.words().list().join(" ")), []).push(it.id)
  }

  by_name.values().filter(ids => ids.size > 1).flat_map(ids => copy ids)
}

pub fn place(db: State, teaching: Teaching, number: Int, team: Team, station: Station) -> Place {
  seat = team.seats.get(station)
  owner = seat.map(it => student(db, teaching, it.student_id))
  Place { team: number, station, owner, is_in: seat?.first is not none }
}

pub fn student(db: State, teaching: Teaching, id: Str) -> Student {
  enrollment = db.enrollment(teaching, id) else panic("a team's members have joined its exercise")
  Student { id, name: account.name_of(db, id), email: enrollment.email }
}

fn progress(team: Team) -> Progress {
  if not team.may_compare() { return :calculating }
  if team.answer is not none { return :located }
  if team.redo is some(redo) and redo.distance is none { :redoing } else { :comparing }
}
