// An instructor sets an exercise through the page.
import random
import test_tabs { BrowserTab, css, wait }
import server/scenarios
import ../share/grid { at }
import ../share/setup { per_team_plan, sample_plan, strict_plan }
import ../share/waves { Rule, WaveSpeeds }
import ./account { joined }
import ./classroom { newest_plan, running_class, six, waiting_class }
import ./exercises
import ./forms { type_position, warnings }
import ./main { play }
import ./map_scale { drag, expect_circle, expect_marker, map_side }
import ./people { invited }

with scenarios, test_tabs

test "an instructor sets an exercise by typing and by dragging" {
  play(() => {
    (ines, _) = invited("Ines", :instructor)
    tab = ines.open_tab("/")
    tab.click("New exercise")
    tab.type("Title", "Rift quake")
    tab.click("Remove the last")
    tab.type("Epicenter, km east", "100")
    tab.type("Epicenter, km north", "100")
    tab.type("Students are given", "The speeds of both waves")
    tab.type("P wave (km/s)", "6")
    tab.type("S wave (km/s)", "3.5")

    drag(tab, at(100, 100), at(80, 140))
    tab.click("Create exercise")

    saved = newest_plan(ines)
    expect saved.setup.title == "Rift quake" and saved.setup.stations.size == 4
    expect saved.epicenter == at(80, 140)
    expect saved.setup.rule == Rule.speeds(WaveSpeeds { p: 6, s: 3.5 })
  })
}

test "the form explains a layout or a rule that can't be used" {
  play(() => {
    class = waiting_class([])
    tab = class.edit_form()
    expect_marker(tab, css(".station-marker.station-0"), at(50, 150))

    tab.type("Station D, km east", "60")
    tab.type("Station D, km north", "-50")
    tab.click("Save changes")
    expect tab.is_visible("Enter a position on the grid.")
    tab.type("Station D, km east", "105")
    tab.type("Station D, km north", "160")
    expect tab.has_text(css(".map-pane"), "Stations A, B and D are on one line")
    tab.type("Station D, km north", "160.1")
    expect tab.has_text(css(".map-pane"), "Stations A, B and D can't tell the epicenter from")

    tab.type("Station D, km north", "20")
    tab.type("Students are given", "The speeds of both waves")
    tab.type("P wave (km/s)", "3.5")
    tab.type("S wave (km/s)", "6")
    tab.click("Save changes")
    expect tab.has_text(css("form"), "The P wave has to be faster")
    expect class.plan() == sample_plan()
  })
}

test "the form names a station that's too near the epicenter for its tolerance" {
  play(() => {
    class = waiting_class([])
    tab = class.edit_form()
    tab.type("Epicenter, km east", "53.1")
    tab.type("Epicenter, km north", "146")
    expect tab.count(css(".map-pane .alert")) == 0

    // While the tolerance is being retyped, only what doesn't depend on it is pointed out.
    tab.type("A location (km)", "")
    expect tab.count(css(".map-pane .alert")) == 0
    tab.type("Station B, km east", "201")
    expect tab.is_visible("Station B is off the grid.")
    tab.type("Station B, km east", "160")

    tab.type("A location (km)", "5.1")
    near = "Station A is so near the epicenter that naming its position would get full marks. Move one of them, or allow a location less room."
    expect tab.texts(css(".map-pane .alert")) == [near]
    tab.click("Save changes")
    expect tab.texts(css(".form-error")) == [near]
    expect class.plan() == sample_plan()
  })
}

fn fields_of(tab: BrowserTab, marker: Str) -> (Text, Text) {
  (tab.value("{marker}, km east"), tab.value("{marker}, km north"))
}

test "a drag stops at the edge and at whole kilometers, and Cancel undoes it" {
  play(() => {
    class = waiting_class([], plan: strict_plan())
    tab = class.edit_form()
    drag(tab, at(152, 89), at(206, 60.4))
    expect fields_of(tab, "Station D") == ("200.0", "60.0")
    drag(tab, at(80, 110), at(90.4, 100.4))
    expect fields_of(tab, "Epicenter") == ("90.0", "100.0")

    tab.click("Cancel")
    expect tab.address() == class.address() and class.plan() == strict_plan()
    tab.click("Edit")
    expect fields_of(tab, "Station D") == ("152.0", "89.0")
  })
}

test "on a grid of 100 km, a drag keeps its tenths" {
  play(() => {
    tab = waiting_class([], plan: strict_plan()).edit_form()
    tab.type("Grid", "100 × 100 km")
    type_position(tab, "Epicenter", at(20, 20))

    // This grid is drawn at twice the sample's scale.
    drag(tab, at(40, 40), at(80.8, 120.8))
    expect fields_of(tab, "Epicenter") == ("40.4", "60.4")
  })
}

test "a smaller grid moves nothing until Scatter does, which needs no tolerance" {
  play(() => {
    class = waiting_class([], plan: strict_plan())
    tab = class.edit_form()
    tab.type("Earthquakes", "One for each team")
    expect tab.value("Spread (km)") == "80.0"
    tab.type("Grid", "100 × 100 km")
    expect tab.value("Spread (km)") == "80.0" and tab.value("Station B, km east") == "160.0"
    expect warnings(tab) == ["The epicenter is off the grid."]

    tab.type("A location (km)", "")
    tab.click("Scatter")
    tab.type("A location (km)", "5")
    expect warnings(tab) == []
    tab.click("Save changes")
    saved = class.plan()
    expect saved.setup.grid_size == 100 and saved.setup.stations.size == 4
    expect saved.earthquakes == :per_team(80)
  })
}

test "every field that's past its limit is pointed out at once, and the limits can be saved" {
  set_time_limit(2m)
  play(() => {
    class = waiting_class([], plan: strict_plan())
    tab = class.edit_form()
    labels = ["Title", "Briefing for students", "Km for each second of delay", "A distance (km)"]
    for i, typed in ["a".repeat(81), "b".repeat(1_001), "20.01", "0.4"] {
      tab.type(labels[i], typed)
    }

    tab.click("Save changes")
    expect tab.texts(css(".field-error")) == [
      "Enter a title of up to 80 characters.",
      "Keep this to 1,000 characters.",
      "Enter a number from 1 to 20.",
      "Enter from 0.5 to 100 km.",
    ]
    expect class.plan() == strict_plan()

    for i, typed in ["a".repeat(80), "b".repeat(1_000), "20", "0.5"] { tab.type(labels[i], typed) }
    tab.click("Save changes")
    saved = class.plan().setup
    expect saved.title == "a".repeat(80) and saved.briefing == "b".repeat(1_000)
    expect saved.rule == :factor(20) and saved.distance_tolerance == 0.5
  })
}

test "a student isn't offered the form, and can't send it" {
  play(() => {
    ann = joined("Ann")
    expect not ann.open_tab("/").is_visible("New exercise")
    expect ann.open_tab("/new").is_visible("Only an instructor can set an exercise.")
    expect ann.send(Server.exercises.create(sample_plan())) fails e and e.kind is :forbidden
  })
}

test "a plan has one earthquake until each team is given its own, within two fifths of the grid" {
  (size, spread) = each((50, "20.0"), (200, "80.0"), (1_000, "400.0"))
  play(() => {
    tab = invited("Ines", :instructor).0.open_tab("/new")
    expect tab.value("Earthquakes") == "one_for_all"
    expect not tab.is_visible("Spread (km)") and tab.count(css(".spread")) == 0
    tab.type("Grid", "{size} × {size} km")
    tab.type("Earthquakes", "One for each team")
    expect tab.value("Spread (km)") == spread
    expect tab.attribute(css(".spread"), "r") == "{map_side * 2.0 / 5.0}"
  })
}

test "a spread is shaded around the star, and only counts while it's chosen" {
  play(() => {
    class = waiting_class([], plan: per_team_plan())
    tab = class.edit_form()
    tab.type("Epicenter, km east", "90")
    expect_circle(tab, css(".spread"), at(90, 110), 60)

    tab.type("Earthquakes", "One for the class")
    tab.type("Earthquakes", "One for each team")
    expect tab.value("Spread (km)") == "60.0"

    tab.type("Spread (km)", "wide")
    tab.type("Earthquakes", "One for the class")
    expect tab.count(css(".spread")) == 0
    tab.click("Save changes")
    expect class.plan().earthquakes == :one_for_all
  })
}

test "a spread that's too narrow to start is widened" {
  play(() => {
    class = waiting_class(six)
    class.form_teams(six, 3)
    tab = class.edit_form()
    tab.type("Earthquakes", "One for each team")
    for typed in ["0.9", "1000.1", "", "4.05"] {
      tab.type("Spread (km)", typed)
      tab.click("Save changes")
      expect tab.count(css(".field-error")) == 1
      expect tab.is_visible("Enter a spread from 1 to 1,000 km.") == (typed is "0.9" | "1000.1")
      expect class.plan() == sample_plan()
    }

    tab.type("Spread (km)", "4")
    tab.click("Save changes")
    expect class.plan().earthquakes == :per_team(4)
    tab.click("Start exercise")
    tab.click("Start")
    expect tab.screen().contains("Try a wider spread, a smaller location tolerance or fewer teams.")
    expect tab.is_visible("Not started")

    tab.click("Edit")
    tab.type("Spread (km)", "60,5")
    tab.click("Save changes")
    expect class.plan().earthquakes == :per_team(60.5)
    tab.click("Start exercise")
    tab.click("Start")
    expect tab.is_visible("Running") and not tab.is_visible("Edit")
  })
}

test "a layout that hasn't been saved is still there after a reload" {
  play(() => {
    (ines, _) = invited("Ines", :instructor)
    tab = ines.open_tab("/new")
    tab.type("Title", "Rift quake")
    tab.click("Add a station")
    tab.type("Station F, km east", "12")
    north = tab.value("Epicenter, km north")
    wait(2s)
    tab.reload()
    resume(tab)
    expect tab.value("Title") == "Rift quake" and tab.value("Epicenter, km north") == north
    expect tab.value("Station F, km east") == "12"
  })
}

type FormEdit =
  | title
  | briefing
  | grid
  | scatter
  | add
  | remove
  | position
  | rule
  | tolerance
  | per_team

type Interruption = reload | link_and_back | closed_tab

fn make_edit(tab: BrowserTab, change: FormEdit) {
  match change {
    :title => tab.type("Title", "Rift quake")
    :briefing => tab.type("Briefing for students", "Work alone at first.")
    :grid => tab.type("Grid", "500 × 500 km")
    :scatter => tab.click("Scatter")
    :add => if not tab.is_disabled("Add a station") { tab.click("Add a station") }
    :remove => if not tab.is_disabled("Remove the last") { tab.click("Remove the last") }
    :position => tab.type("Station B, km north", "12.5")
    :rule => tab.type("Students are given", "The speeds of both waves")
    :tolerance => tab.type("A location (km)", "7")
    :per_team => tab.type("Earthquakes", "One for each team")
  }
}

fn contents(tab: BrowserTab) -> List<Text> {
  var labels: List<Text> = [
    "Title",
    "Briefing for students",
    "Grid",
    "Earthquakes",
    "Students are given",
    "A location (km)",
  ]
  if tab.is_visible("Spread (km)") { labels.push("Spread (km)") }
  stations = tab.texts(css(".positions .station-chip")).map(letter => "Station {letter}")
  for point in stations + ["Epicenter"] { labels.extend(["{point}, km east", "{point}, km north"]) }
  labels.map(label => tab.value(label))
}

test "each form for a plan gives back whatever was done to it" {
  set_time_limit(5m)
  interruption = each(Interruption.all)

  // A scene takes seconds, so this has a few fixed seeds.
  var rng = random.new(u64(10 * Int(interruption) + each(0..4)))
  play(() => {
    class = waiting_class([])
    for path in ["/new", class.address(rest: "/copy"), class.address(rest: "/edit")] {
      var tab = class.ines.open_tab(path)
      suggested = contents(tab)
      for _ in 0..=rng.below(6) { make_edit(tab, FormEdit.all[rng.below(FormEdit.all.size)]) }
      made = contents(tab)
      if made == suggested { continue }  // The edits undid each other, so there's nothing to keep.
      wait(2s)
      match interruption {
        :reload => tab.reload()
        :link_and_back => {
          tab.click("Account")
          tab.back()
        }
        :closed_tab => {
          tab.close()
          tab = class.ines.open_tab(path)
        }
      }

      resume(tab)
      expect contents(tab) == made
    }
  })
}

test "a plan that was saved, canceled or signed out of doesn't come back" {
  play(() => {
    (ines, _) = invited("Ines", :instructor)
    tab = ines.open_tab("/new")
    tab.type("Title", "Rift quake")
    wait(2s)
    button = each("Create exercise", "Cancel", "Sign out")
    tab.click(button)
    if button == "Sign out" { account.sign_in_by_form(tab, "ines", "a-password") }
    tab.visit("/new")
    resume(tab)
    expect tab.value("Title") == "Practice earthquake"
  })
}

// The form asks first if it has suggested another layout this time.
fn resume(tab: BrowserTab) {
  wait(2s)
  if tab.is_visible("Continue here") { tab.click("Continue here") }
}
