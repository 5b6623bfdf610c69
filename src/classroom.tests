// The class that most scenes begin with.
import calls { Seen }
import test_tabs { BrowserTab }
import server/scenarios { TestClient }
import ../share/grid { Km, Point }
import ../share/setup { Plan, sample_plan }
import ../share/waves { Seconds }
import ./account { joined }
import ./enrollment
import ./exercises
import ./marks { Markbook }
import ./people { invited }
import ./roster { Place, Roster }
import ./seating
import ./team { Distance }
import ./worksheet { Assignment, Outcome }

// In teams of three, Ann, Bo and Cy are team 1, and Di, Ed and Flo are team 2.
pub const six = ["Ann", "Bo", "Cy", "Di", "Ed", "Flo"]

// Ines is the instructor of the exercise `id`.
pub data Class { id: Text, ines: TestClient, students: Map<Text, TestClient> = Map() }

// These students have joined the exercise, and are waiting for a team.
pub fn waiting_class(names: [Str], plan: Plan = sample_plan()) -> Class {
  (ines, _) = invited("Ines", :instructor)
  var class = Class { id: ines.send(Server.exercises.create(plan)), ines }
  for name in names { _ = class.admit(name) }
  class
}

// The exercise is running. The first students are team 1, with stations A, B, C and so on in order.
pub fn running_class(
  names: [Str] = ["Ann", "Bo", "Cy"],
  team_size: Int = 3,
  plan: Plan = sample_plan(),
) -> Class {
  class = waiting_class(names, plan: plan)
  class.form_teams(names, team_size)
  class.start()
  class
}

// The first of these three has taken every step, so a generated test has their requests to copy.
pub fn practiced_class(names: [Str]) -> Class {
  class = running_class(names)
  class.send_distance(names[0], 600)
  class.correct(names[0], 60)
  for name in names[1..] { class.send_distance(name, 60) }
  class.ask_redo(names[0], 0)
  class.send_redo(names[0], 0, 55)
  class.name_location(names[0], grid.at(80, 110))
  class
}

// Another exercise that's running, with the same students in teams of three.
pub fn Class.next_exercise(self, names: [Str], plan: Plan = sample_plan()) -> Class {
  next = Class { ..self, id: @ines.send(Server.exercises.create(plan)) }
  for _, student in @students { _ = student.send(Server.enrollment.join(next.roster().code)) }
  next.form_teams(names, 3)
  next.start()
  next
}

pub fn Class.deal(self, size: Int = 3) { @ines.send(Server.seating.deal(@id, size)) }

pub fn Class.form_teams(self, names: [Str], size: Int) {
  @deal(size: size)
  for i, name in names { @assign(i / size + 1, i % size, name) }
}

pub fn Class.admit(edit self, name: Str) -> TestClient {
  student = joined(name)
  _ = student.send(Server.enrollment.join(@roster().code))
  @students[name] = copy student
  student
}

pub fn Class.student(self, name: Str) -> TestClient {
  @students.get(name) else panic("they aren't in the class")
}

pub fn Class.plan(self) -> Plan { @ines.send(Server.exercises.plan(@id)) }

pub fn newest_plan(instructor: TestClient) -> Plan {
  instructor.send(Server.exercises.plan(instructor.send(Server.exercises.list())[0].id))
}

pub fn Class.roster(self) -> Roster { @ines.send(Server.roster.show(@id)) }

pub fn Class.id_of(self, name: Str) -> Text {
  roster = @roster()
  seated = roster.teams.flat_map(team => team.places.filter_map(place => place.owner))
  (seated + roster.waiting).first_where(it => it.name == name)?.id else panic("they haven't joined")
}

pub fn Class.place(self, team: Int, station: Int) -> Place {
  @roster().teams.first_where(it => it.number == team)?.places[station] else panic("no such team")
}

// With no name, this frees the station.
pub fn Class.assign(self, team: Int, station: Int, name: Str?) {
  @ines.send(Server.seating.assign(@id, Seen.of(@place(team, station)), name.map(it => @id_of(it))))
}

// Each team's owners in the order of the stations, as in "Ann Bo - Cy".
pub fn Class.lineup(self) -> List<Text> {
  @roster().teams.map(team => team.places.map(place => place.owner?.name else "-").join(" "))
}

pub fn Class.markbook(self) -> Markbook { @ines.send(Server.marks.show(@id)) }

// In the order of the teams, leaving out any that hasn't been drawn.
pub fn Class.epicenters(self) -> List<Point> {
  @markbook().teams.filter_map(team => team.epicenter)
}

pub fn Class.start(self) { @ines.send(Server.exercises.start(@id)) }
pub fn Class.close(self) { @ines.send(Server.exercises.close(@id)) }

// ## Ines's screens

// `rest` is what follows the exercise's own address, such as "/edit".
pub fn Class.address(self, rest: Str = "") -> Text { "/teach/{@id}{rest}" }

pub fn Class.teams_tab(self) -> BrowserTab { @ines.open_tab(@address()) }
pub fn Class.marks_tab(self) -> BrowserTab { @ines.open_tab(@address(rest: "?tab=marks")) }
pub fn Class.maps_tab(self) -> BrowserTab { @ines.open_tab(@address(rest: "?tab=maps")) }
pub fn Class.edit_form(self) -> BrowserTab { @ines.open_tab(@address(rest: "/edit")) }
pub fn Class.use_again_form(self) -> BrowserTab { @ines.open_tab(@address(rest: "/copy")) }

// The students' rows, as Ines downloads them.
pub fn Class.spreadsheet(self) -> List<Text> { download_marks(@marks_tab())[1..] }

// The spreadsheet's lines with no quotes, beginning with its headings.
pub fn download_marks(marks_tab: BrowserTab) -> List<Text> {
  marks_tab.click("Download CSV")
  marks_tab.downloads()[0].text().replace(`"`, "").lines().map(line => Text(line))
}

// ## What students do

pub fn Class.worksheet(self, name: Str) -> BrowserTab {
  @student(name).open_tab("/exercises/{@id}")
}

pub fn Class.assignment(self, name: Str) -> Assignment {
  @student(name).send(Server.worksheet.show(@id)).assignment else panic("they have no station")
}

pub fn Class.outcome(self, name: Str) -> Outcome? {
  @student(name).send(Server.worksheet.show(@id)).outcome
}

pub fn Class.send_distance(self, name: Str, distance: Distance) {
  own = @assignment(name)

  // Before the start there's no delay to quote, and the server refuses any.
  @student(name).send(Server.worksheet.send_distance(@id, own.station, own.delay else 0, distance))
}

pub fn Class.send_distances(self, distances: [(Str, Distance)]) {
  for (name, distance) in distances { @send_distance(name, distance) }
}

pub fn Class.correct(self, name: Str, distance: Distance) {
  station = @assignment(name).station
  @student(name).send(Server.worksheet.correct_distance(@id, station, distance))
}

pub fn Class.ask_redo(self, name: Str, station: Int) {
  @student(name).send(Server.worksheet.ask_redo(@id, station))
}

pub fn Class.send_redo(self, name: Str, station: Int, distance: Distance) {
  @student(name).send(Server.worksheet.send_redo(@id, station, distance))
}

pub fn Class.name_location(self, name: Str, point: Point) {
  seen = Seen.of(@assignment(name).board?.location?.point)
  @student(name).send(Server.worksheet.name_location(@id, seen, point))
}

// The circles that a student is sent.
pub fn Class.radii(self, name: Str) -> List<Km> {
  @assignment(name).board?.circles.map(circle => circle.radius) else []
}

// ## Sums for the sample layout, wherever its epicenter is

// The delay is the distance over 8, to the nearest hundredth. Floats share nothing with the server.
pub fn Class.expect_delay(self, name: Str, station: Int, epicenter: Point) {
  point = sample_plan().setup.stations[station]
  (across, up) = (F64(point.east) - F64(epicenter.east), F64(point.north) - F64(epicenter.north))
  delay = @assignment(name).delay else panic("the exercise has started")
  expect (F64(delay) - (across * across + up * up).sqrt() / 8.0).abs() <= 0.005_000_001
}

// What the rule gives, to the nearest tenth.
pub fn right_distance(delay: Seconds?) -> Km {
  Km.units(((delay?.units else panic("the exercise has started")) * 8 + 5) / 10)
}

pub fn Class.send_right_distances(self, names: [Str]) {
  for name in names {
    @send_distance(name, right_distance(@assignment(name).delay))
  }
}
