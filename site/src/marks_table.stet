// The table of marks, which can be sorted, searched and filtered.
import fields
import icons { Icon }
import extra/data_table { Column, DataTable, FilterOption }
import ../../src/marking { Mark }
import ./mark_rows { MarkRow }
import ./words { MarkBadge, mark_label }

const no_station = "No station"

// The table needs a student's own mark in two shapes. Having no station has to be a blank to sort
// last both ways, but neither the search nor a filter can find a blank. So those two read the words
// that are shown, and nothing outside this file knows of that.
data Line { row: MarkRow, own_label: Text }

Line is fields.Fields

fn line_for(row: MarkRow) -> Line {
  Line { row, own_label: row.own_mark.map(mark_label) else no_station }
}

// The second is never drawn, and `is_actions` keeps it out of the chooser of columns.
fn own_mark_columns() -> List<Column> {
  labels = Mark.all.map(mark => Text(mark_label(mark))) + [no_station]
  [
    data_table.column("row.own_mark", "Own mark", searchable: false, also_shows: ["own_label"]),
    Column {
      field: "own_label",
      label: "Own mark",
      sortable: false,
      filter: true,
      options: labels.map(label => FilterOption { value: label, label }),
      hidden: true,
      is_actions: true,
    },
  ]
}

fn all_columns() -> List<Column> {
  marks = Mark.all.map(mark => FilterOption { value: mark.name, label: mark_label(mark) })
  [
    data_table.column("row.name", "Student", also_shows: ["row.email"]),
    data_table.column("row.team", "Team", filter: true),
    data_table.column("row.station", "Station"),
    data_table.column("row.correct", "Correct, km"),
    data_table.column("row.first", "First, km"),
    data_table.column("row.error", "Error, km"),
  ]
    + own_mark_columns()
    + [
      data_table.column("row.redone", "Redo, km"),
      data_table.column("row.team_error", "Team off by, km"),
      data_table.column("row.team_mark", "Team's mark", options: marks),
    ]
}

// Left to itself, the search would also read the columns that are hidden.
fn searched_if_shown(column: Column) -> Column {
  if column.hidden { Column { ..column, searchable: false, also_shows: [] } } else { column }
}

pub view MarksTable(rows: List<MarkRow>, on.download) {
  live lines = rows.map(line_for)
  live choices = data_table.column_choices()
  live columns = @choices.arrange(all_columns()).map(searched_if_shown)
  live table = data_table.table(@lines, line => line.row.email, @columns, choices: @choices)

  <DataTable table={@table} label="Marks" empty="Nobody has joined yet.">
    view cell(line, field) {
      row = line.row
      match field {
        "row.name" => <span>{row.name}<small class="email">{row.email}</small></span>
        "row.own_mark" => if row.own_mark is some(mark) {
          <MarkBadge mark={mark}/>
        } else {
          <span class="muted">{no_station}</span>
        }
        "row.team_mark" => if row.team_mark is some(mark) { <MarkBadge mark={mark}/> }
        else => "{@table.cell_text(line, field)}"
      }
    }
    view buttons() {
      <button on.click={on.download()}><Icon name={icons.download}/>"Download CSV"</button>
    }
  </DataTable>
}
