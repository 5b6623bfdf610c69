// What every map has to offer, whichever screen it's on.
import test_tabs { BrowserTab, css }
import server/scenarios
import ../share/grid { at }
import ./classroom { running_class, waiting_class }
import ./main { play }

with scenarios, test_tabs

const stations = [
  "50 km east, 150 km north",
  "160 km east, 170 km north",
  "55 km east, 50 km north",
  "152 km east, 89 km north",
]

const pin = "86 km east, 118 km north"
const epicenter = "80 km east, 110 km north"

// A tooltip needs a mouse. `others` has the position of each marker that isn't a station.
fn expect_in_words(tab: BrowserTab, others: [Str] = []) {
  expect tab.count(css(".map title")) == stations.size + others.size
  for position in stations { expect tab.screen().contains(position) }
  for position in others { expect tab.screen().contains(position) }
}

test "at every stage, each marker's position is there to read" {
  play(() => {
    names = ["Ann", "Bo", "Cy"]
    class = waiting_class(names)
    expect_in_words(class.worksheet("Ann"))
    class.form_teams(names, 3)
    class.start()
    expect_in_words(class.worksheet("Ann"))
    class.send_distances([("Ann", 50), ("Bo", 100), ("Cy", 65)])
    class.name_location("Bo", at(86, 118))
    expect_in_words(class.worksheet("Ann"), others: [pin])
    class.close()
    expect_in_words(class.worksheet("Ann"), others: [pin, epicenter])
    expect_in_words(class.maps_tab(), others: [pin, epicenter])
  })
}

fn expect_filled_pane(tab: BrowserTab) {
  for width in [390, 800, 1_280] {
    tab.resize(width, 800)
    (drawn, pane) = (tab.bounding_box(css(".map")), tab.bounding_box(css(".map-pane")))
    expect 0.9 * pane.width <= drawn.width <= pane.width < F64(width)
  }

  tab.close()
}

test "at every stage and on any screen, the map fills its pane" {
  set_time_limit(2m)
  play(() => {
    class = running_class()
    expect_filled_pane(class.ines.open_tab("/new"))
    expect_filled_pane(class.worksheet("Ann"))
    class.send_distances([("Ann", 50), ("Bo", 100), ("Cy", 65)])
    expect_filled_pane(class.worksheet("Ann"))
    class.close()
    expect_filled_pane(class.worksheet("Ann"))
  })
}
