// The layouts that the forms for a plan suggest.
import test_tabs { BrowserTab, css }
import server/scenarios
import ./exercises
import ./main { play }
import ./people { invited }

with scenarios, test_tabs

fn problems(tab: BrowserTab) -> List<Text> { tab.texts(css(".map-pane .alert")) }

test "on the smallest grid with six stations, Scatter always gives a plan that can be saved" {
  set_time_limit(2m)
  play(() => {
    (ines, _) = invited("Ines", :instructor)
    tab = ines.open_tab("/new")
    tab.type("Grid", "50 × 50 km")
    tab.click("Add a station")
    for _ in 0..200 {
      tab.click("Scatter")
      expect problems(tab) == []
    }

    tab.click("Create exercise")
    saved = ines.send(Server.exercises.plan(ines.send(Server.exercises.list())[0].id)).setup
    expect saved.grid_size == 50 and saved.stations.size == 6 and saved.location_tolerance == 5
  })
}
