// A marker's tooltip needs a mouse, so each screen that has a map also gives its positions as text.
import test_tabs { BrowserTab, css }
import server/scenarios
import ../share/grid { at }
import ./classroom { waiting_class }
import ./exercises
import ./main { play }

with scenarios, test_tabs

const stations = [
  "50 km east, 150 km north",
  "160 km east, 170 km north",
  "55 km east, 50 km north",
  "152 km east, 89 km north",
]

const pin = "86 km east, 118 km north"
const epicenter = "80 km east, 110 km north"

// `others` has the position of each marker that isn't a station.
fn expect_in_words(tab: BrowserTab, others: [Str] = []) {
  expect tab.count(css(".map title")) == stations.size + others.size
  for position in stations { expect tab.screen().contains(position) }
  for position in others { expect tab.screen().contains(position) }
}

test "at every stage, each marker's position is there to read" {
  play(() => {
    names = ["Ann", "Bo", "Cy"]
    class = waiting_class(names)
    expect_in_words(class.worksheet("Ann"))
    class.form_teams(names, 3)
    class.ines.send(Server.exercises.start(class.id))
    expect_in_words(class.worksheet("Ann"))
    class.send_distances([("Ann", 50), ("Bo", 100), ("Cy", 65)])
    class.name_location("Bo", at(86, 118))
    expect_in_words(class.worksheet("Ann"), others: [pin])
    class.close()
    expect_in_words(class.worksheet("Ann"), others: [pin, epicenter])
    expect_in_words(class.ines.open_tab("/teach/{class.id}?tab=maps"), others: [pin, epicenter])
  })
}
