// Splits a class into teams at random, as cards are dealt.
import sha256
import ../share/setup { least_stations, most_stations }
import ./team { Seat, Team }

pub type TeamSize = Int where least_stations <= it <= most_stations, "Choose a size from 3 to 6."

// How many teams to make. They have the `wanted` size or a little more, unless that would leave
// someone without a station.
pub fn team_count(students: Size, stations: TeamSize, wanted: TeamSize) -> Size {
  // No team is too small to fix a point.
  claim result * least_stations <= students

  // Nobody is left out if there's any way to fit everyone in.
  claim every count in 0..=students {
    if count * least_stations <= students <= count * stations { students <= result * stations }
  }

  min(max(students / wanted, students.ceil_div(stations)), students / least_stations)
}

// Whoever doesn't fit is left out. The same seed always gives the same teams.
pub fn deal(student_ids: [Text], stations: TeamSize, wanted: TeamSize, seed: Str) -> List<Team> {
  claim result.size == team_count(student_ids.size, stations, wanted)
  claim every team in result { is_fresh(team, stations) }

  count = team_count(student_ids.size, stations, wanted)
  shuffled = student_ids.sorted_by(id => sha256.sha256("{seed} {id}"))
  List.filled_by(count, number => deal_to(number, count, shuffled, stations))
}

// The team with this number gets every `count`th student, until it has no more stations.
fn deal_to(number: Int, count: Size, student_ids: [Text], stations: TeamSize) -> Team {
  require 0 <= number < count and count * least_stations <= student_ids.size
  claim is_fresh(result, stations)

  var team = Team {}
  for station in 0..stations {
    invariant team.seats.size == station and team.redo is none and team.answer is none
    invariant every dealt, seat in team.seats { dealt < station and seat.first is none }

    student_id = student_ids.get(station * count + number) else break
    team.seats[station] = Seat { student_id }
  }

  team
}

// A team that's big enough to fix a point, at stations that exist, and that has done no work.
pub spec fn is_fresh(team: Team, stations: Int) -> Bool {
  team.has_no_work()
    and team.seats.size >= least_stations
    and every station, _ in team.seats { station < stations }
}
