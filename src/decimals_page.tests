// A phone's keypad may have only a comma for decimals.
import test_tabs { BrowserTab, css }
import server/scenarios
import ../share/grid { at }
import ./classroom { running_class }
import ./exercises
import ./main { play }
import ./people { invited }

with scenarios, test_tabs

fn offer_distance(tab: BrowserTab, typed: Str) {
  tab.type("Distance to the earthquake", typed)
  tab.click("Send distance")
}

test "a student types a distance and a location with decimal commas" {
  play(() => {
    class = running_class()
    tab = class.worksheet("Ann")
    offer_distance(tab, "50.55")
    refusal = tab.texts(css(".field-error"))
    offer_distance(tab, "50,55")
    expect refusal.size == 1 and tab.texts(css(".field-error")) == refusal

    offer_distance(tab, "1,000")
    expect tab.is_visible("Send 1000 km for station A?")
    tab.click("Cancel")
    offer_distance(tab, "50,5")
    expect tab.is_visible("Send 50.5 km for station A?")
    tab.click("Send it")
    expect class.assignment("Ann").first == 50.5 and tab.is_visible("You sent 50.5 km.")

    class.send_distances([("Bo", 100), ("Cy", 65)])
    test_tabs.wait(2s)
    tab.type("Km east", "80,5")
    tab.type("Km north", "110")
    tab.click("Name this location")
    expect class.assignment("Bo").board?.location?.point == at(80.5, 110)
    expect tab.is_visible("Ann named 80.5 km east, 110 km north.")
  })
}

test "an instructor types a factor with a decimal comma" {
  play(() => {
    (ines, _) = invited("Ines", :instructor)
    tab = ines.open_tab("/new")
    tab.type("Km for each second of delay", "8,25")
    tab.click("Create exercise")
    saved = ines.send(Server.exercises.list()).map(it => ines.send(Server.exercises.plan(it.id)))
    expect saved.map(plan => plan.setup.rule) == [:factor(8.25)]
  })
}
