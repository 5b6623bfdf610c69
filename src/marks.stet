// Everyone's work and marks, for the instructor. They're there to see while the exercise runs too.
import server/backend { Staff }
import ../share/grid { Km, Point }
import ../share/setup { AnswerKey, Plan, Setup, Station }
import ./board { Board }
import ./marking { CalculationMark, LocationMark }
import ./roster { Student }
import ./state { State, Teaching }
import ./team { Team }

pub data MarkedMember {
  student: Student,
  station: Station,
  calculation: CalculationMark?,
  redone: Km?,
}

// A team has no epicenter and no marks until its own earthquake is drawn.
pub data MarkedTeam {
  key number: Int,
  epicenter: Point?,
  members: List<MarkedMember>,
  board: Board,
  location: LocationMark?,
}

pub data Markbook { plan: Plan, teams: List<MarkedTeam>, without_station: List<Student> }

export query show(staff: Staff, db: State, id: Text) -> Markbook {
  claim succeeds == (db.saved_exercise(id)?.instructor_id == staff.id)
  claim if succeeds { db.is_saved_plan(id, result.plan) }

  // Every team is listed, with its own epicenter, and the marks for its own work against that.
  claim if succeeds {
    every listed in result.teams {
      db.saved_team(id, listed.number) is some(team)
        and is_marked(db, id, result.plan.setup, listed, team)
    }
  }

  claim if succeeds {
    every number: Int {
      db.saved_team(id, number) is none or any listed in result.teams { listed.number == number }
    }
  }

  // Where teams have their own earthquakes, one that names another's epicenter gets no marks. The
  // store's invariants keep the rows distinct.
  claim if succeeds and db.has_distinct_earthquakes() and result.plan.earthquakes != :one_for_all {
    every copier in result.teams {
      every other in result.teams {
        if copier.number != other.number
            and copier.location is some(named)
            and named.point is some(point)
            and other.epicenter == point {
          named.mark == :zero
        }
      }
    }
  }

  // Everyone else who joined is listed too.
  claim if succeeds {
    every student_id: Text {
      result.without_station.any(student => student.id == student_id)
        == (db.has_joined(id, student_id) and db.has_no_station(id, student_id))
    }
  }

  teaching = db.teaching(staff, id)
  plan = db.plan(teaching)
  teams = db.teams_in(teaching).map((number, team) => marked_team(db, teaching, number, team))
  without_station = db.waiting(teaching).map(student_id => roster.student(db, teaching, student_id))
  Markbook { plan, teams, without_station }
}

fn marked_team(db: State, teaching: Teaching, number: Int, team: Team) -> MarkedTeam {
  claim result.number == number
    and is_marked(db, teaching.id, teaching.exercise.setup, result, team)

  key = db.answer_key(teaching, number)
  members = team.seats.map((station, seat) => MarkedMember {
    student: roster.student(db, teaching, seat.student_id),
    station,
    calculation: key.map(it => marking.calculation(it, team, station)),
    redone: team.redone(station),
  })

  // Sorting keeps each member, and so what's true of them.
  prove are_marked(db, teaching.id, key, members, team)
  MarkedTeam {
    number,
    epicenter: key?.epicenter,
    members: members.sorted_by(member => member.station),
    board: board.of(db, team),
    location: key.map(it => marking.location(it, team)),
  }
}

spec fn is_marked(db: State, id: Str, setup: Setup, listed: MarkedTeam, team: Team) -> Bool {
  key = listed.epicenter.map(epicenter => AnswerKey { setup, epicenter })
  listed.epicenter == db.saved_epicenter(id, listed.number)
    and match key {
      none => listed.location is none
      some(own) => listed.location is some(mark) and mark.is_for(own, team.answer?.point)
    }
    and listed.board.shows(db, team)
    and are_marked(db, id, key, listed.members, team)
}

// Each member is listed once, under their own name, with the mark for their own first distance.
spec fn are_marked(
  db: State,
  id: Str,
  key: AnswerKey?,
  members: [MarkedMember],
  team: Team,
) -> Bool {
  members.size == team.seats.size
    and (every station, _ in team.seats {
      any member in members { member.station == station }
    })
    and every member in members {
      team.seats.get(member.station) is some(seat)
        and member.student.id == seat.student_id
        and member.student.name == db.saved_name(seat.student_id)
        and member.student.email == db.saved_email(id, seat.student_id)
        and match key {
          none => member.calculation is none
          some(own) =>
            member.calculation is some(mark) and mark.is_for(own, member.station, seat.first)
        }
        and member.redone
          == if team.redo?.station == member.station { team.redo?.distance } else { none }
    }
}
