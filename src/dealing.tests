fn sizes(students: Size, stations: TeamSize, wanted: TeamSize) -> List<Int> {
  deal(List.filled_by(students, n => "{n}"), stations, wanted, "seed").map(team => team.seats.size)
}

test "a class is split evenly, and teams grow or shrink so that everyone fits" {
  expect sizes(12, stations: 5, wanted: 4) == [4, 4, 4]
  expect sizes(14, stations: 5, wanted: 4) == [5, 5, 4]
  expect sizes(14, stations: 4, wanted: 4) == [4, 4, 3, 3]
  expect sizes(3, stations: 6, wanted: 6) == [3]
  expect sizes(7, stations: 3, wanted: 3) == [3, 3]
  expect sizes(each(0..3), stations: 4, wanted: 3) == []
}

test "nobody is dealt twice, and five stations fit any class" (
  students: u8,
  stations: TeamSize,
  wanted: TeamSize,
  seed: Text,
) {
  teams = deal(List.filled_by(students, n => "{n}"), stations, wanted, seed)
  dealt = teams.flat_map(team => team.seats.values().map(seat => seat.student_id))
  expect Set.of(dealt).size == dealt.size
  expect teams.all(
    team => team.seats.size >= 3 and team.seats.all((station, _) => station < stations)
  )
  if stations >= 5 and students >= 3 { expect dealt.size == students }
}

test "another seed gives other teams" {
  class = List.filled_by(12, n => "{n}")
  expect deal(class, 4, 4, "one") != deal(class, 4, 4, "two")
}
