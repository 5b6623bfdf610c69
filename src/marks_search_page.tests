// An instructor looks for students in the table of marks.
import random
import test_tabs { BrowserTab, css, role }
import server/scenarios
import ../share/grid { Km, at }
import ../share/setup { strict_plan }
import ./classroom { Class, download_marks, running_class }
import ./main { play }
import ./marking { Mark }

with scenarios, test_tabs

// Ann has no marks, Bo half and Di full. Cy has sent nothing, and Gus has no station.
fn class_with_every_mark() -> Class {
  var class = running_class(["Ann", "Bo", "Cy", "Di"], team_size: 4, plan: strict_plan())
  _ = class.admit("Gus")
  class.send_distances([("Ann", 650), ("Bo", 101.5), ("Di", 75)])
  class
}

// The names in the table, as in "Ann Bo".
fn listed(tab: BrowserTab) -> Text {
  tab.texts(css("tbody tr:has(.email)")).map(row => Text(row.cut(' ').0)).join(" ")
}

fn search(tab: BrowserTab, words: Str) -> Text {
  tab.type("Search", words)
  listed(tab)
}

// Checks or unchecks one of a filter's choices.
fn toggle_filter(tab: BrowserTab, column: Str, choice: Str) {
  tab.click(css("button[aria-label^=\"Filter by {column}\"]"))
  tab.click(choice)
  tab.press("escape")
}

test "a search finds students by the words for their marks" {
  play(() => {
    tab = class_with_every_mark().marks_tab()
    expect search(tab, "Half marks") == "Bo"
    expect search(tab, "Full marks") == "Di"
    expect search(tab, "No station") == "Gus"
    expect search(tab, "Not sent") == "Ann Bo Cy Di"

    // Each word is matched by itself, and the others have "Not sent" for their team.
    expect search(tab, "No marks") == "Ann Bo Di"
    expect search(tab, "zero") == "" and search(tab, "missing") == ""
  })
}

test "each column of marks has a filter, which leaves the tallies and the spreadsheet whole" {
  (column, choice, names) = each(
    ("Own mark", "Full marks", "Di"),
    ("Own mark", "Half marks", "Bo"),
    ("Own mark", "No marks", "Ann"),
    ("Own mark", "Not sent", "Cy"),
    ("Own mark", "No station", "Gus"),
    ("Team's mark", "Not sent", "Ann Bo Cy Di"),
  )
  play(() => {
    class = class_with_every_mark()
    tab = class.marks_tab()
    tallies = tab.texts(css(".stats dd"))
    toggle_filter(tab, column, choice)
    expect listed(tab) == names and tab.texts(css(".stats dd")) == tallies
    expect download_marks(tab)[1..].map(line => Text(line.cut(',').0))
      == ["Ann", "Bo", "Cy", "Di", "Gus"]
  })
}

test "the filters offer the words for marks, and a column that's shown again is searched again" {
  play(() => {
    tab = class_with_every_mark().marks_tab()
    marks: List<Text> = ["Full marks", "Half marks", "No marks", "Not sent"]
    for (column, choices) in [("Own mark", marks + ["No station"]), ("Team's mark", marks)] {
      tab.click("Filter by {column}")
      expect tab.count(role(:checkbox)) == choices.size
      for choice in choices { expect tab.is_visible(role(:checkbox, choice)) }
      tab.press("escape")
    }

    tab.type("Search", "Half")
    tab.click("Columns")
    expect tab.count(role(:checkbox)) == 9
    for names in ["", "Bo"] {
      tab.click(role(:checkbox, "Own mark"))
      expect listed(tab) == names
    }
  })
}

test "marks sort from best to worst or back, and a student with no station comes last" {
  play(() => {
    tab = class_with_every_mark().marks_tab()
    tab.click("Own mark")
    expect listed(tab) == "Di Bo Ann Cy Gus"
    tab.click("Own mark")
    expect listed(tab) == "Cy Ann Bo Di Gus"
  })
}

// Three teams, with work that's drawn at random, and a student who has no station.
fn drawn_class(seed: Int) -> Class {
  var rng = random.new(u64(seed))
  names = ["Ann", "Bo", "Cy", "Di", "Ed", "Flo", "Hal", "Ivy", "Jo"]
  var class = running_class(names)
  _ = class.admit("Gus")
  for team in names.chunks(3) {
    senders = team[..min(3, rng.below(8))]
    for station, name in senders {
      class.send_distance(name, Km([50, 100, 65][station] + [0, 3, 1_000][rng.below(3)]))
    }

    if senders.size == 3 {
      class.name_location(team[0], at(Km(80 + 7 * rng.below(3)), 110))
    }
  }

  class
}

test "a word finds just the rows that show it, whichever columns are hidden" {
  set_time_limit(5m)
  (seed, hidden) = each((1, []), (2, ["Own mark"]), (3, ["Team's mark", "First, km"]))
  play(() => {
    tab = drawn_class(seed).marks_tab()

    // These are all the words in the table, and the program's own names for the marks.
    shown = tab.texts(css("tbody tr")).join(" ").lower_ascii()
    words = Set.of(shown.words().list().map(it => Text(it)) + Mark.all.map(mark => Text(mark.name)))
    tab.click("Columns")
    for column in hidden { tab.click(css("label", text: column)) }
    tab.press("escape")

    rows = tab.texts(css("tbody tr"))
    for word in words {
      expected = rows.filter(row => row.lower_ascii().contains(word))
      _ = search(tab, word)
      expect tab.texts(css("tbody tr:has(.email)")) == expected
    }
  })
}

test "a filter's choice leaves just the rows that show it in that column" {
  set_time_limit(5m)
  seed = each(1..=3)
  play(() => {
    tab = drawn_class(seed).marks_tab()
    rows = tab.texts(css("tbody tr"))
    for (column, position) in [("Own mark", 7), ("Team's mark", 10)] {
      cells = tab.texts(css("tbody td:nth-child({position})"))
      for choice in Set.of(cells.filter(cell => not cell.is_empty())) {
        toggle_filter(tab, column, choice)
        expect tab.texts(css("tbody tr:has(.email)"))
          == rows.filter(row => rows.find(row) is some(i) and cells.get(i) == choice)
        tab.click("Reset")
      }
    }
  })
}
