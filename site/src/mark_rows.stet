// The markbook as one row for each student, for the table and for the spreadsheet.
import csv
import fields
import ../../share/grid { Km }
import ../../share/setup { letter }
import ../../share/waves { Seconds }
import ../../src/marking { Mark }
import ../../src/marks { MarkedMember, MarkedTeam, Markbook }

// A student who has no station has only a name and an address.
pub data MarkRow {
  name: Text,
  email: Text,
  team: Int? = none,
  station: Text? = none,
  delay: Seconds? = none,
  correct: Km? = none,
  first: Km? = none,
  error: Km? = none,
  own_mark: Mark? = none,
  redone: Km? = none,
  team_error: Km? = none,
  team_mark: Mark? = none,
  east: Km? = none,
  north: Km? = none,
}

pub MarkRow is fields.Fields

// No work can be sent before a team's earthquake is drawn, so its marks are missing until then.
fn own_mark(member: MarkedMember) -> Mark { member.calculation?.mark else :missing }
pub fn team_mark(team: MarkedTeam) -> Mark { team.location?.mark else :missing }

pub fn rows(book: Markbook) -> List<MarkRow> {
  seated = book.teams.flat_map(team => team.members.map(member => MarkRow {
    name: member.student.name,
    email: member.student.email,
    team: team.number,
    station: letter(member.station),
    delay: member.calculation?.delay,
    correct: member.calculation?.correct,
    first: member.calculation?.first,
    error: member.calculation?.error,
    own_mark: own_mark(member),
    redone: member.redone,
    team_error: team.location?.error,
    team_mark: team_mark(team),
    east: team.epicenter?.east,
    north: team.epicenter?.north,
  }))

  seated + book.without_station.map(student => MarkRow { name: student.name, email: student.email })
}

const headings: List<Text> = [
  "Name", "Email", "Team", "Station", "Delay (s)", "Correct distance (km)", "First distance (km)",
  "Error (km)", "Own mark", "Redo (km)", "Team's error (km)", "Team's mark",
  "Epicenter east (km)", "Epicenter north (km)",
]

// The byte-order mark at the start has Excel read accented names correctly.
pub fn spreadsheet(book: Markbook) -> Text {
  var sheet = csv.Writer.for_people(',', [:words, :words])
  sheet.write_row(headings)
  for row in rows(book) {
    sheet.write_row([
      row.name,
      row.email,
      cell(row.team),
      cell(row.station),
      cell(row.delay),
      cell(row.correct),
      cell(row.first),
      cell(row.error),
      points(row.own_mark),
      cell(row.redone),
      cell(row.team_error),
      points(row.team_mark),
      cell(row.east),
      cell(row.north),
    ])
  }

  "\u{feff}{sheet.take_text()}"
}

fn cell<T: Shown>(value: T?) -> Text { value.map(it => "{it}") else "" }

// Work that wasn't sent is left blank, so that an absence can be told from a wrong answer.
table points(mark: Mark?) -> Text {
  some(:full) => "1"
  some(:half) => "0.5"
  some(:zero) => "0"
  else        => ""
}
