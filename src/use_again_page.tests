// "Use again" copies an exercise's plan. The last class has seen the old epicenter, so the copy
// keeps away from it or says that it hasn't.
import random
import test_tabs { BrowserTab, css, wait }
import server/scenarios
import ../share/grid { Km, Point, at }
import ../share/setup { AnswerKey, Plan, Tolerance, per_team_plan, sample_plan }
import ./classroom { newest_plan, running_class, waiting_class }
import ./exercises
import ./forms { shown_position, type_position, warnings }
import ./main { play }
import ./marking
import ./team { Answer, Team, sample_team }

with scenarios, test_tabs

const warning =
  "The epicenter is close to the last class's, so their answer could still earn marks."

fn small_plan(tolerance: Tolerance = 5) -> Plan {
  var plan = sample_plan(epicenter: at(25, 25))
  plan.setup.grid_size = 50
  plan.setup.stations = [at(5, 45), at(45, 42), at(8, 5), at(44, 8)]
  plan.setup.location_tolerance = tolerance
  plan
}

test "an exercise is used again with a new epicenter, a new code and no students" {
  play(() => {
    class = running_class()
    tab = class.teams_tab()
    tab.click("Use again")
    tab.click("Create exercise")
    expect tab.is_visible("0 waiting for a station") and not tab.is_visible(class.roster().code)

    copied = newest_plan(class.ines)
    expect copied.setup == sample_plan().setup and copied.epicenter != sample_plan().epicenter
  })
}

test "it keeps an earthquake for each team, and the spread" {
  play(() => {
    class = running_class(plan: per_team_plan(spread: 60.5))
    tab = class.teams_tab()
    tab.click("Use again")
    expect tab.value("Earthquakes") == "per_team" and tab.value("Spread (km)") == "60.5"
    tab.click("Create exercise")
    expect class.ines.send(Server.exercises.list())[0].id != class.id
    expect newest_plan(class.ines).earthquakes == :per_team(60.5)
  })
}

test "an exercise that's used again gets an epicenter that suits its stations" {
  play(() => {
    // Most of the places that might be suggested are within 25 km of a station.
    var plan = sample_plan(epicenter: at(100, 100))
    plan.setup.stations = [at(70, 70), at(130, 72), at(72, 130), at(131, 133)]
    plan.setup.location_tolerance = 25
    class = waiting_class([], plan: plan)
    for _ in 0..10 {
      tab = class.use_again_form()
      expect tab.is_visible("Create exercise") and warnings(tab) == []
      tab.close()
    }
  })
}

test "on a small grid, every suggestion is more than twice the tolerance from the old epicenter" {
  set_time_limit(5m)
  plan = Plan { ..small_plan(), earthquakes: each(:one_for_all, :per_team(20)) }
  play(() => {
    class = waiting_class([], plan: plan)
    tab = class.ines.open_tab("/")
    var suggested = Set<Point>()
    for _ in 0..100 {
      tab.visit(class.address(rest: "/copy"))
      point = shown_position(tab, "Epicenter")
      expect point.distance_to(at(25, 25)) >= 10.1 and warnings(tab) == []
      _ = class.ines.send(Server.exercises.create(Plan { ..plan, epicenter: point }))
      suggested.add(point)
    }

    expect suggested.size > 1
  })
}

test "an epicenter that's typed too near the old one gets a warning, and can still be saved" {
  play(() => {
    class = waiting_class([], plan: small_plan())
    tab = class.use_again_form()
    type_position(tab, "Epicenter", at(31, 33))
    expect warnings(tab) == [warning]
    type_position(tab, "Epicenter", at(31, 33.1))
    expect warnings(tab) == []
    tab.type("A location (km)", "5.1")
    expect warnings(tab) == [warning]
    tab.type("Station B, km east", "51")
    expect warnings(tab) == [warning, "Station B is off the grid."]
    tab.type("Station B, km east", "45")

    tab.click("Create exercise")
    saved = newest_plan(class.ines)
    expect saved == Plan { ..small_plan(tolerance: 5.1), epicenter: at(31, 33.1) }
  })
}

test "the other forms never give that warning" {
  play(() => {
    class = waiting_class([], plan: small_plan())
    tab = class.ines.open_tab(each("/new", class.address(rest: "/edit")))
    expect warnings(tab) == []
    type_position(tab, "Epicenter", at(25, 26))
    expect not tab.is_visible(warning)
  })
}

test "if nowhere is far enough, the suggestion can still be saved, and has the warning" {
  play(() => {
    class = waiting_class([], plan: small_plan(tolerance: 18))
    tab = class.ines.open_tab("/")
    for _ in 0..10 {
      tab.visit(class.address(rest: "/copy"))
      expect warnings(tab) == [warning]
      tab.click("Create exercise")
      expect tab.is_visible("0 waiting for a station")
    }
  })
}

// Marks a team that names the last class's epicenter, against the epicenter that's now on the form.
fn expect_warning_if_marks_are_earned(tab: BrowserTab, last: Plan) {
  var key = AnswerKey { setup: last.setup, epicenter: shown_position(tab, "Epicenter") }
  key.setup.location_tolerance =
    Km.read(tab.value("A location (km)")) else panic("the form has a tolerance")
  copier = Team { ..sample_team(3), answer: Answer { point: last.epicenter, named_by: "ann" } }
  expect warnings(tab).has(warning) == (marking.location(key, copier).mark != :zero)
}

type FormEdit = position | tolerance | scatter | blank_station | per_team | reload

test "whatever is done to the form, it warns just when the old epicenter would earn marks" {
  set_time_limit(5m)
  var rng = random.new(u64(each(0..8)))
  last = small_plan(tolerance: Km.units(5 + rng.below(150)))
  play(() => {
    class = waiting_class([], plan: last)
    tab = class.use_again_form()
    expect_warning_if_marks_are_earned(tab, last)
    for _ in 0..25 {
      match FormEdit.all[rng.below(FormEdit.all.size)] {
        // Some of these are off the grid, so the form has another problem too.
        :position =>
          type_position(tab, "Epicenter", at(Km.units(rng.below(550)), Km.units(rng.below(550))))
        :tolerance => tab.type("A location (km)", "{Km.units(5 + rng.below(150))}")
        :scatter => tab.click("Scatter")
        :blank_station => tab.type("Station B, km east", "")
        :per_team => tab.type("Earthquakes", "One for each team")
        :reload => {
          wait(2s)
          tab.reload()
          wait(2s)
          expect_warning_if_marks_are_earned(tab, last)
          if tab.is_visible("Continue here") { tab.click("Continue here") }
        }
      }

      expect_warning_if_marks_are_earned(tab, last)
    }
  })
}
