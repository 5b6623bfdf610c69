// Splits a class into teams at random, as cards are dealt.
import sha256
import ../share/setup { least_stations, most_stations }
import ./team { Seat, Team }

pub type TeamSize = Int where least_stations <= it <= most_stations, "Choose a size from 3 to 6."

// How many teams to make. They have the `wanted` size or a little more, unless that would leave
// someone without a station.
pub fn team_count(students: Size, stations: TeamSize, wanted: TeamSize) -> Size {
  // No team is too small to fix a point.
  claim result * least_stations <= students

  // Nobody is left out if there's any way to fit everyone in.
  claim every count in 0..=students {
    if count * least_stations <= students <= count * stations { students <= result * stations }
  }

  min(max(students / wanted, students.ceil_div(stations)), students / least_stations)
}

// Whoever doesn't fit is left out. The same seed always gives the same teams.
pub fn deal(student_ids: [Text], stations: TeamSize, wanted: TeamSize, seed: Str) -> List<Team> {
  count = team_count(student_ids.size, stations, wanted)
  shuffled = student_ids.sorted_by(id => sha256.sha256("{seed} {id}"))
  List.filled_by(count, number => {
    var team = Team {}
    for station in 0..stations {
      student_id = shuffled.get(station * count + number) else break
      team.seats[station] = Seat { student_id }
    }

    team
  })
}
