// Every student's two marks, for the instructor.
import browser
import ../../src/marking { Mark }
import ../../src/marks { Markbook }
import ./mark_rows { team_mark }
import ./marks_table { MarksTable }

pub view MarksPanel(book: Markbook) {
  live rows = mark_rows.rows(book)

  fn download() {
    Files.download(File([mark_rows.spreadsheet(book)], "{book.plan.setup.title} marks.csv"))
  }

  <dl class="stats">
    <Tally label="Calculations with full marks" marks={@rows.filter_map(row => row.own_mark)}/>
    <Tally label="Locations with full marks" marks={book.teams.map(team_mark)}/>
    <div>
      <dt>"Teams that used their redo"</dt>
      <dd>"{book.teams.count(team => team.board.redo is not none)} of {book.teams.size}"</dd>
    </div>
  </dl>
  <MarksTable rows={@rows} on.download={download()}/>
}

view Tally(label: Str, marks: List<Mark>) {
  <div>
    <dt>{label}</dt>
    <dd>"{marks.count(it => it == :full)} of {marks.size}"</dd>
    <dd class="muted">
      "{marks.count(it => it == :half)} half, {marks.count(it => it == :zero)} wrong, {marks.count(it => it == :missing)} not sent"
    </dd>
  </div>
}
