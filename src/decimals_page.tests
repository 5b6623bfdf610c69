// A phone's keypad may have only a comma for decimals.
import test_tabs { BrowserTab, css, wait }
import server/scenarios
import ../share/grid { at }
import ../share/setup { sample_plan }
import ../share/waves { WaveSpeeds }
import ./classroom { running_class, waiting_class }
import ./exercises
import ./forms { offer_distance }
import ./main { play }
import ./map_scale { expect_marker }
import ./people { invited }

with scenarios, test_tabs

test "a student types a distance and a location with decimal commas" {
  play(() => {
    class = running_class()
    tab = class.worksheet("Ann")
    offer_distance(tab, "50.55")
    refusal = tab.texts(css(".field-error"))
    offer_distance(tab, "50,55")
    expect refusal.size == 1 and tab.texts(css(".field-error")) == refusal

    offer_distance(tab, "1,000")
    expect tab.is_visible("Send 1000 km for station A?")
    tab.click("Cancel")
    offer_distance(tab, "50,5")
    expect tab.is_visible("Send 50.5 km for station A?")
    tab.click("Send it")
    expect class.assignment("Ann").first == 50.5 and tab.is_visible("You sent 50.5 km.")

    class.send_distances([("Bo", 100), ("Cy", 65)])
    wait(2s)
    tab.type("Km east", "80,5")
    tab.type("Km north", "110")
    tab.click("Name this location")
    expect class.assignment("Bo").board?.location?.point == at(80.5, 110)
    expect tab.is_visible("Ann named 80.5 km east, 110 km north.")
  })
}

test "an instructor types a factor with a decimal comma" {
  play(() => {
    (ines, _) = invited("Ines", :instructor)
    tab = ines.open_tab("/new")
    tab.type("Km for each second of delay", "8,25")
    tab.click("Create exercise")
    saved = ines.send(Server.exercises.list()).map(it => ines.send(Server.exercises.plan(it.id)))
    expect saved.map(plan => plan.setup.rule) == [:factor(8.25)]
  })
}

// Types into each of these fields, which have to be all of the screen's that take a decimal.
fn fill_all(tab: BrowserTab, entries: [(Text, Text)], mark: Str) {
  expect tab.count(css("input[inputmode=decimal]")) == entries.size
  for (label, number) in entries { tab.type(label, number.replace(".", mark)) }
}

test "every field of a student's reads a comma as it does a point" {
  mark = each(".", ",")
  play(() => {
    class = running_class()
    tab = class.worksheet("Ann")
    fill_all(tab, [("Distance to the earthquake", "49.5")], mark)
    tab.click("Send distance")
    tab.click("Send it")
    class.send_distances([("Bo", 100), ("Cy", 65)])
    class.ask_redo("Bo", 0)
    wait(2s)

    fill_all(
      tab,
      [("Your second distance", "50.1"), ("Km east", "50.0"), ("Km north", "100.2")],
      mark,
    )
    expect tab.texts(css(".fit"))[0] == "0.3 km short of the pin"
    tab.click("Name this location")
    expect tab.value("Km east") == "" and tab.value("Km north") == ""
    tab.click("Send redo")
    tab.click("Send it")
    own = class.assignment("Ann")
    expect own.first == 49.5 and class.radii("Ann")[0] == 50.1
    expect own.board?.location?.point == at(50, 100.2)
  })
}

test "so does every field of a plan" {
  (mark, has_speeds) = (each(".", ","), each(false, true))
  var plan = sample_plan(epicenter: at(80.1, 110.2))
  plan.setup.stations = [at(50.3, 150.4), at(160.5, 170.6), at(55.7, 50.8), at(152.9, 89.1)]
  plan.setup.rule = if has_speeds { :speeds(WaveSpeeds { p: 6.25, s: 3.5 }) } else { :factor(8.75) }
  (plan.setup.distance_tolerance, plan.setup.location_tolerance) = (0.5, 4.5)
  plan.earthquakes = :per_team(60.5)

  var entries: List<(Text, Text)> = [
    ("A distance (km)", "0.5"), ("A location (km)", "4.5"), ("Spread (km)", "60.5"),
  ]
  if has_speeds {
    entries.extend([("P wave (km/s)", "6.25"), ("S wave (km/s)", "3.5")])
  } else {
    entries.push(("Km for each second of delay", "8.75"))
  }

  for i, point in plan.setup.stations + [plan.epicenter] {
    name = if i < 4 { "Station {setup.letter(i)}" } else { "Epicenter" }
    entries.extend([("{name}, km east", "{point.east}"), ("{name}, km north", "{point.north}")])
  }

  play(() => {
    class = waiting_class([])
    tab = class.edit_form()
    if has_speeds { tab.type("Students are given", "The speeds of both waves") }
    tab.type("Earthquakes", "One for each team")
    fill_all(tab, entries, mark)

    // They're read in the same way when an unsaved plan comes back.
    wait(2s)
    tab.reload()
    wait(2s)
    tab.click("Save changes")
    expect class.plan() == plan
  })
}

// What the page takes this to mean as a distance, or none if it's refused.
fn reading(tab: BrowserTab, typed: Str) -> Text? {
  offer_distance(tab, typed)
  question = try tab.texts(css("dialog.confirm h2")).first()
  tab.click("Cancel")
  question.replace("Send ", "").replace(" km for station A?", "")
}

test "only a lone comma before one or two digits is taken for a point" {
  play(() => {
    tab = running_class().worksheet("Ann")
    expect ["1,000", "12,345", "1,000.5", "50"].map(it => reading(tab, it) else "")
      == ["1000", "12345", "1000.5", "50"]
    for typed in ["1,000,5", "1.000,5", "1,5.5", "5,,5", "50,", "5,0000", "5,e1", "-5,5"] {
      expect reading(tab, typed) is none
    }

    for typed in ["0,5", ",5", " 50,5 ", "+50,5", "1000,5", "50,50"] {
      expect reading(tab, typed) == reading(tab, typed.replace(",", "."))
    }
  })
}

test "a comma's meaning follows each key, and a location that doesn't read says why" {
  play(() => {
    class = running_class()
    class.send_distances([("Ann", 50), ("Bo", 100), ("Cy", 65)])
    tab = class.worksheet("Ann")
    tab.type("Km north", "110")
    tab.type("Km east", "1")
    for (keys, pin) in [(",0", at(1, 110)), ("00", at(1_000, 110))] {
      for key in keys.chars { tab.press("{key}") }
      expect_marker(tab, css(".pin"), pin)
    }

    expect tab.value("Km east") == "1,000"
    tab.type("Km east", "80,55")
    tab.click("Name this location")
    expect tab.has_text(css(".field-error"), "at most 1 decimal place")
    expect class.assignment("Ann").board?.location is none
  })
}
