// The layouts that Scatter suggests.
import test_tabs { BrowserTab, css }
import server/scenarios
import ./classroom { newest_plan, waiting_class }
import ./forms { warnings }
import ./main { play }
import ./people { invited }

with scenarios, test_tabs

test "on the smallest grid with six stations, Scatter always gives a plan that can be saved" {
  set_time_limit(2m)
  play(() => {
    (ines, _) = invited("Ines", :instructor)
    tab = ines.open_tab("/new")
    tab.type("Grid", "50 × 50 km")
    tab.click("Add a station")
    for _ in 0..200 {
      tab.click("Scatter")
      expect warnings(tab) == []
    }

    tab.click("Create exercise")
    saved = newest_plan(ines).setup
    expect saved.grid_size == 50 and saved.stations.size == 6 and saved.location_tolerance == 5
  })
}

test "Scatter suits whichever grid, tolerance and number of stations the form has" {
  set_time_limit(5m)
  size = each(50, 100, 200, 500, 1_000)
  play(() => {
    tab = invited("Ines", :instructor).0.open_tab("/new")
    tab.type("Grid", "{size} × {size} km")
    tab.click("Add a station")
    for stations in reverse 3..=6 {
      for tolerance in ["0.5", "{min(size / 5, 100)}"] {
        tab.type("A location (km)", tolerance)
        for _ in 0..4 {
          tab.click("Scatter")
          expect warnings(tab) == []
        }
      }

      if stations > 3 { tab.click("Remove the last") }
    }
  })
}

test "if no layout would do, Scatter gives up and the form says why" {
  play(() => {
    tab = invited("Ines", :instructor).0.open_tab("/new")
    tab.type("Grid", "50 × 50 km")
    tab.click("Add a station")
    tab.type("A location (km)", "100")
    tab.click("Scatter")
    expect warnings(tab) is [problem] and problem.starts_with("Station A is so near the epicenter")
  })
}
