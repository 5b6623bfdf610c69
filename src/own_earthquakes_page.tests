// The screens of an exercise in which each team has its own earthquake. Team 1 is Ann, Bo and Cy,
// and team 2 is Di, Ed and Flo. On a map, a kilometer is 2.5 units.
import test_tabs { becomes_true, css, wait }
import server/scenarios
import ../share/setup { per_team_plan }
import ./classroom { Class, right_distance, running_class }
import ./main { play }

with scenarios, test_tabs

const six = ["Ann", "Bo", "Cy", "Di", "Ed", "Flo"]

// Two teams' delays may be the same by chance, so this starts exercises until C's differ.
fn class_with_two_delays_at_c() -> Class {
  var class = running_class(six, plan: per_team_plan())
  while class.assignment("Cy").delay == class.assignment("Flo").delay {
    class = class.next_exercise(six, plan: per_team_plan())
  }

  class
}

fn move_cy_to_team_2(class: Class) {
  class.assign(1, 2, none)
  class.assign(2, 2, none)
  class.assign(2, 2, "Cy")
}

test "a distance for the delay that a student had in another team is refused, and uses nothing up" {
  play(() => {
    class = class_with_two_delays_at_c()
    old_delay = class.assignment("Cy").delay
    new_delay = class.assignment("Flo").delay else panic("the exercise has started")
    tab = class.worksheet("Cy")
    tab.type("Distance to the earthquake", "{right_distance(old_delay)}")
    tab.click("Send distance")

    tab.set_network(:offline)
    move_cy_to_team_2(class)
    expect not tab.is_visible("{new_delay} s")
    tab.click("Send it")
    tab.set_network(:ok)
    expect becomes_true(20s, () => tab.screen().contains("Your delay has changed"))
    expect class.assignment("Cy").first is none
    expect tab.is_visible("{new_delay} s") and tab.value("Distance to the earthquake") == ""

    wait(1s)
    tab.type("Distance to the earthquake", "{right_distance(new_delay)}")
    tab.click("Send distance")
    tab.click("Send it")
    class.close()
    expect class.outcome("Cy")?.calculation?.error == 0
    expect class.outcome("Cy")?.calculation?.mark == :full
  })
}

test "a question about the old delay is withdrawn once the page has the new one" {
  play(() => {
    class = class_with_two_delays_at_c()
    tab = class.worksheet("Cy")
    tab.type("Distance to the earthquake", "65")
    tab.click("Send distance")
    tab.set_network(:offline)
    move_cy_to_team_2(class)
    tab.set_network(:ok)
    expect becomes_true(20s, () => tab.is_visible("Team 2"))
    expect not tab.is_visible("Send it") and class.assignment("Cy").first is none
  })
}

test "a distance that was typed for one team's delay isn't left in the field for another's" {
  is_reloaded = each(false, true)
  play(() => {
    class = class_with_two_delays_at_c()
    tab = class.worksheet("Cy")
    tab.type("Distance to the earthquake", "65")
    wait(2s)

    // The page never sees him without a station.
    tab.set_network(:offline)
    move_cy_to_team_2(class)
    tab.set_network(:ok)
    if is_reloaded { tab.reload() }
    expect becomes_true(20s, () => tab.is_visible("Team 2"))
    wait(2s)
    expect tab.value("Distance to the earthquake") == ""
  })
}
