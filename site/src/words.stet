// How lengths, points, students, teams, stages and marks are written.
import ../../share/grid { Km, Point }
import ../../src/marking { Mark }
import ../../src/roster { Roster, Student }
import ../../src/state { Stage }

// Leaves off the zeros after the point, as in "8" or "3.5".
pub fn plain<D: Decimal>(number: D) -> Text {
  var text = number.text()
  while text.has('.') and (text.ends_with("0") or text.ends_with(".")) {
    text.truncate(text.size - 1)
  }

  text
}

pub fn position(point: Point) -> Text {
  "{plain(point.east)} km east, {plain(point.north)} km north"
}

// The roster may be on a projector, so an address is only shown where a name isn't enough.
pub fn name_in(roster: Roster, student: Student) -> Text {
  if roster.namesakes.has(student.id) { "{student.name} ({student.email})" } else { student.name }
}

// What a team of this many lacks, in words that follow "needs".
pub table missing_members(members: Int) -> Str? {
  1    => "two more members"
  2    => "one more member"
  else => none
}

pub fn miss(error: Km) -> Text {
  if error > 0 { return "{plain(error)} km too long" }
  if error < 0 { "{plain(-error)} km too short" } else { "exactly right" }
}

pub fn scale(tolerance: Km) -> Text {
  "Full marks within {plain(tolerance)} km, and half within {plain(tolerance * 2)} km."
}

pub table mark_label(mark: Mark) -> Str {
  :full    => "Full marks"
  :half    => "Half marks"
  :zero    => "No marks"
  :missing => "Not sent"
}

pub view MarkBadge(mark: Mark, ...span) {
  <span
    class="badge mark"
    class.success={mark == :full}
    class.warning={mark == :half}
    class.danger={mark == :zero}
    ...
  >
    {mark_label(mark)}
  </span>
}

pub view StageBadge(stage: Stage) {
  match stage {
    :preparing => <span class="badge">"Not started"</span>
    :running => <span class="badge success">"Running"</span>
    :closed => <span class="badge hue-1">"Closed"</span>
  }
}
