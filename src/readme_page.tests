// Follows "A first exercise" in README.md, step by step. If this has to change, so does that.
import test_tabs { BrowserTab, css, open_tab, wait }
import server/scenarios
import ../share/grid { at }
import ./account { join_by_form, sign_in_by_form }
import ./classroom { download_marks }
import ./forms { send_by_form, type_position }
import ./main { play }

with scenarios, test_tabs

// Returns the instructor's tab.
fn set_exercise() -> BrowserTab {
  tab = open_tab("/", browser: "admin")
  sign_in_by_form(tab, "admin", "a-password")
  tab.click("New exercise")
  tab.type("Title", "Basin quake")
  for _ in 0..2 { tab.click("Remove the last") }
  type_position(tab, "Epicenter", at(80, 110))
  type_position(tab, "Station A", at(50, 150))
  type_position(tab, "Station B", at(160, 170))
  type_position(tab, "Station C", at(55, 50))
  tab.click("Create exercise")
  tab
}

fn join_exercise(name: Str, code: Str) -> BrowserTab {
  tab = open_tab("/", browser: name)
  join_by_form(tab, name)
  tab.type("Exercise code", code)
  tab.click("Join")
  tab
}

test "the README's first exercise goes as it says" {
  play(() => {
    instructor = set_exercise()
    code = copy instructor.texts(css(".join-code"))[0]
    joined = ["Ann", "Bo", "Cy"].map(name => join_exercise(name, code))
    wait(2s)
    for button in ["Deal into teams", "Start exercise", "Start"] { instructor.click(button) }
    wait(2s)

    // The deal is random, so this puts the students in the order of their stations.
    students = joined.sorted_by(tab => tab.texts(css(".station-card .station-chip")))
    for i, (delay, distance) in [("6.25 s", "50"), ("12.50 s", "80"), ("8.13 s", "65")] {
      expect students[i].is_visible(delay)
      send_by_form(students[i], distance)
    }

    wait(2s)
    students[0].click(css(".circles li:nth-child(2) button", text: "Redo"))
    students[0].click("Use our redo")
    wait(2s)
    students[1].type("Your second distance", "100")
    for button in ["Send redo", "Send it"] { students[1].click(button) }
    students[2].type("Km east", "82")
    students[2].type("Km north", "111")
    students[2].click("Name this location")

    for button in ["Close exercise", "Close it", "Marks"] { instructor.click(button) }
    wait(2s)
    expect students.map(tab => tab.texts(css(".mark")).join(", "))
      == ["Full marks, Full marks", "No marks, Full marks", "Full marks, Full marks"]
    expect instructor.texts(css("tbody tr")).map(row => Text(row.cut_text(".com 1 ").1 else row))
      == [
        "A 50.0 50.0 0.0 Full marks 2.2 Full marks",
        "B 100.0 80.0 -20.0 No marks 100.0 2.2 Full marks",
        "C 65.0 65.0 0.0 Full marks 2.2 Full marks",
      ]
    expect download_marks(instructor).size == 4
  })
}
