// Everyone's work and marks, for the instructor. They're there to see while the exercise runs too.
import server/backend { Staff }
import ../share/grid { Km }
import ../share/setup { Plan, Station }
import ./board { Board }
import ./marking { CalculationMark, LocationMark }
import ./roster { Student }
import ./state { State }

pub data MarkedMember {
  student: Student,
  station: Station,
  calculation: CalculationMark,
  redone: Km?,
}

pub data MarkedTeam {
  key number: Int,
  members: List<MarkedMember>,
  board: Board,
  location: LocationMark,
}

pub data Markbook { plan: Plan, teams: List<MarkedTeam>, without_station: List<Student> }

export query show(staff: Staff, db: State, id: Text) -> Markbook {
  teaching = db.teaching(staff, id)
  plan = db.plan(teaching)
  teams = db.teams_in(teaching).map((number, team) => MarkedTeam {
    number,
    members: team.seats
      .map((station, seat) => MarkedMember {
        student: roster.student(db, teaching, seat.student_id),
        station,
        calculation: marking.calculation(plan, team, station),
        redone: team.redone(station),
      })
      .sorted_by(member => member.station),
    board: board.of(db, team),
    location: marking.location(plan, team),
  })

  without_station = db.waiting(teaching).map(student_id => roster.student(db, teaching, student_id))
  Markbook { plan, teams, without_station }
}
