// Every student's two marks, for the instructor.
import browser
import icons { Icon }
import extra/data_table { Column, DataTable, FilterOption }
import ../../src/marking { Mark }
import ../../src/marks { Markbook }
import ./mark_rows { MarkRow, no_station }
import ./words { MarkBadge, mark_label }

fn all_columns() -> List<Column> {
  marks = Mark.all.map(mark => FilterOption { value: mark.name, label: mark_label(mark) })
  own_labels = marks.map(mark => mark.label) + [no_station]
  [
    data_table.column("name", "Student", also_shows: ["email"]),
    data_table.column("team", "Team", filter: true),
    data_table.column("station", "Station"),
    data_table.column("correct", "Correct, km"),
    data_table.column("first", "First, km"),
    data_table.column("error", "Error, km"),

    // "No station" has to be a blank to sort last both ways, and a filter can't choose a blank. So
    // this filter has a column that's never drawn, which `is_actions` keeps out of the chooser.
    data_table.column("own_mark", "Own mark", searchable: false, also_shows: ["own_label"]),
    Column {
      field: "own_label",
      label: "Own mark",
      sortable: false,
      filter: true,
      options: own_labels.map(label => FilterOption { value: label, label }),
      hidden: true,
      is_actions: true,
    },
    data_table.column("redone", "Redo, km"),
    data_table.column("team_error", "Team off by, km"),
    data_table.column("team_mark", "Team's mark", options: marks),
  ]
}

// Left to itself, the search would also read the columns that are hidden.
fn searched_if_shown(column: Column) -> Column {
  if column.hidden { Column { ..column, searchable: false, also_shows: [] } } else { column }
}

pub view MarksPanel(book: Markbook) {
  live rows = mark_rows.rows(book)
  live choices = data_table.column_choices()
  live columns = @choices.arrange(all_columns()).map(searched_if_shown)
  live table = data_table.table(@rows, row => row.email, @columns, choices: @choices)

  fn download() {
    Files.download(File([mark_rows.spreadsheet(book)], "{book.plan.setup.title} marks.csv"))
  }

  <dl class="stats">
    <Tally label="Calculations with full marks" marks={@rows.filter_map(row => row.own_mark)}/>
    <Tally
      label="Locations with full marks"
      marks={book.teams.map(team => team.location?.mark else :missing)}
    />
    <div>
      <dt>"Teams that used their redo"</dt>
      <dd>"{book.teams.count(team => team.board.redo is not none)} of {book.teams.size}"</dd>
    </div>
  </dl>
  <DataTable table={@table} label="Marks" empty="Nobody has joined yet.">
    view cell(row, field) {
      match field {
        "name" => <span>{row.name}<small class="email">{row.email}</small></span>
        "own_mark" => if row.own_mark is some(mark) {
          <MarkBadge mark={mark}/>
        } else {
          <span class="muted">{no_station}</span>
        }
        "team_mark" => if row.team_mark is some(mark) { <MarkBadge mark={mark}/> }
        else => "{@table.cell_text(row, field)}"
      }
    }
    view buttons() {
      <button on.click={download()}><Icon name={icons.download}/>"Download CSV"</button>
    }
  </DataTable>
}

view Tally(label: Str, marks: List<Mark>) {
  <div>
    <dt>{label}</dt>
    <dd>"{marks.count(it => it == :full)} of {marks.size}"</dd>
    <dd class="muted">
      "{marks.count(it => it == :half)} half, {marks.count(it => it == :zero)} wrong, {marks.count(it => it == :missing)} not sent"
    </dd>
  </div>
}
