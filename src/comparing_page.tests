// A team compares its circles through the page.
import test_tabs { BrowserTab, becomes_true, css, wait }
import server/scenarios
import ../share/grid { Km, at }
import ./classroom { Class, running_class }
import ./main { play }
import ./map_scale { expect_marker, expect_range, move_mouse }

with scenarios, test_tabs

// Bo's distance should be 100 km.
fn class_with_a_slip() -> Class {
  class = running_class()
  class.send_distances([("Ann", 50), ("Bo", 80), ("Cy", 65)])
  class
}

test "the circles appear with the last distance, and a redo replaces one of them" {
  play(() => {
    class = running_class()
    class.send_distances([("Ann", 50), ("Bo", 80)])
    (ann, bo) = (class.worksheet("Ann"), class.worksheet("Bo"))
    expect ann.count(css(".range")) == 1
    class.send_distance("Cy", 65)
    expect becomes_true(2s, () => ann.count(css(".range")) == 3)
    for n, km in [50, 80, 65] { expect_range(ann, css(".range.station-{n}"), n, Km(km)) }
    expect ann.texts(css(".radius")) == ["50 km", "80 km", "65 km"]
    expect ann.texts(css(".unused text")) == ["D"]

    wait(1s)
    ann.click("Ask Bo to redo station B")
    ann.click("Use our redo")
    expect ann.is_visible("Ann asked Bo to redo station B, which hasn't come yet.")
    expect class.teams_tab().is_visible("Redo asked for")
    expect not ann.is_visible("Ask Cy to redo station C") and not ann.is_visible("Send redo")
    expect becomes_true(2s, () => bo.is_visible("Ann has asked you to redo your distance."))
    wait(1s)
    bo.type("Your second distance", "100")
    bo.click("Send redo")
    bo.click("Send it")
    expect bo.is_visible("You're marked on your first distance, 80 km.")

    expect becomes_true(2s, () => ann.texts(css(".radius")) == ["50 km", "80 100 km", "65 km"])
    expect_range(ann, css(".range.replaced"), 1, 80)
    expect_range(ann, css(".range.station-1:not(.replaced)"), 1, 100)
  })
}

test "when three members reach for the redo, one gets it and the others are told" {
  play(() => {
    class = class_with_a_slip()
    (ann, bo, cy) = (class.worksheet("Ann"), class.worksheet("Bo"), class.worksheet("Cy"))
    ann.click("Ask Bo to redo station B")
    bo.click("Ask Cy to redo station C")
    cy.click("Ask Ann to redo station A")

    // Cy confirms first, but Ann's request overtakes that. Bo is still reading the question.
    cy.set_network(:late_request(5s))
    cy.click("Use our redo")
    ann.click("Use our redo")
    wait(10s)
    expect cy.has_text(css("body"), "Your team has already used its one redo, on station B.")
    expect not bo.is_visible("Use our redo") and bo.is_visible("Redo used")
    expect class.assignment("Cy").board?.redo?.station == 1
  })
}

test "a pin shows how far each circle is from it, and becomes the team's location" {
  play(() => {
    class = class_with_a_slip()
    (ann, cy) = (class.worksheet("Ann"), class.worksheet("Cy"))
    ann.type("Km east", "50")
    ann.type("Km north", "110")
    expect ann.texts(css(".fit"))
      == ["10 km past the pin", "45.3 km short of the pin", "4.8 km past the pin"]
    ann.type("Km east", "80")
    expect ann.texts(css(".fit"))
      == ["Right on the pin", "20 km short of the pin", "Right on the pin"]
    expect cy.count(css(".pin")) == 0

    ann.click("Name this location")
    expect becomes_true(2s, () => cy.is_visible("Ann named 80 km east, 110 km north."))
    expect_marker(cy, css(".pin.named"), at(80, 110))
  })
}

test "a click on the map puts the pin there, even when it's zoomed in" {
  play(() => {
    tab = class_with_a_slip().worksheet("Ann")
    move_mouse(tab, at(80, 110))
    tab.pointer_down()
    tab.pointer_up()
    expect (tab.value("Km east"), tab.value("Km north")) == ("80.0", "110.0")

    tab.click("Zoom in")
    move_mouse(tab, at(120, 90))
    tab.pointer_down()
    tab.pointer_up()
    expect (tab.value("Km east"), tab.value("Km north")) == ("120.0", "90.0")

    // Dragging only moves the map.
    tab.pointer_down()
    move_mouse(tab, at(100, 100))
    tab.pointer_up()
    expect (tab.value("Km east"), tab.value("Km north")) == ("120.0", "90.0")
  })
}

test "a member is stopped once if a teammate names a location as they type" {
  play(() => {
    class = class_with_a_slip()
    class.name_location("Bo", at(70, 100))
    tab = class.worksheet("Ann")
    tab.type("Km east", "80")
    tab.type("Km north", "110")
    class.name_location("Cy", at(81, 111))
    wait(2s)
    tab.click("Move it here")
    expect tab.is_visible("Cy named 81 km east, 111 km north.")
    tab.click("Move it here")
    expect tab.is_visible("Ann named 80 km east, 110 km north.")
  })
}

test "a circle that misses the grid altogether is pointed out" {
  play(() => {
    // The corners that are farthest from A and B are 212.1 and 233.5 km away.
    class = running_class()
    class.send_distances([("Ann", 212), ("Bo", 234), ("Cy", 65)])
    expect class.worksheet("Cy").texts(css(".circles .name"))
      == ["Ann", "Bo Too large to show on the grid", "Cy (you)"]
  })
}

test "a member can read where a teammate's station is, with no mouse" {
  play(() => {
    expect class_with_a_slip().worksheet("Ann").screen().contains("160 km east, 170 km north")
  })
}

test "the map for comparing circles is large enough to read on a laptop" {
  play(() => {
    tab = class_with_a_slip().worksheet("Ann")
    tab.resize(1_280, 800)
    expect tab.bounding_box(css(".map")).width >= 550.0
  })
}
