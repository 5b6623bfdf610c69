// The screens of an exercise in which each team has its own earthquake. Team 1 is Ann, Bo and Cy,
// and team 2 is Di, Ed and Flo.
import test_tabs { BrowserTab, becomes_true, css, wait }
import server/scenarios
import ../share/grid { Point, at }
import ../share/setup { per_team_plan }
import ./classroom { Class, right_distance, running_class, six, waiting_class }
import ./forms { offer_distance, send_by_form }
import ./main { play }
import ./map_scale { expect_marker }

with scenarios, test_tabs

fn in_words(point: Point) -> Text {
  "{point.east} km east, {point.north} km north".replace(".0 ", " ")
}

// Which of these points the tab has been sent.
fn sent_to(tab: BrowserTab, points: [Point]) -> List<Point> {
  points.filter(
    it => tab.received_text().contains(`"east":` + "{it.east}," + `"north":` + "{it.north}")
  )
}

test "a worksheet says from the start that each team has its own earthquake" {
  is_per_team = each(false, true)
  play(() => {
    class =
      waiting_class(six[..4], plan: if is_per_team { per_team_plan() } else { setup.sample_plan() })
    class.form_teams(six[..3], 3)
    tabs = [class.worksheet("Ann"), class.worksheet("Di")]
    expect tabs.all(tab => not tab.screen().contains("its own earthquake"))
    class.start()
    wait(2s)
    expect tabs.all(tab => tab.screen().contains("Each team has its own earthquake") == is_per_team)
  })
}

test "a student is sent their own team's epicenter at the close, and never any other" {
  play(() => {
    var class = running_class(six, plan: per_team_plan(spread: 61.7))
    _ = class.admit("Gus")
    [first, second] = class.epicenters() else panic("there are two teams")
    secrets = [at(80, 110), first, second]
    (ann, di, gus) = (class.worksheet("Ann"), class.worksheet("Di"), class.worksheet("Gus"))
    ines = class.teams_tab()
    for name in six { class.send_distance(name, 50) }
    wait(2s)
    expect [copy ann, copy di, copy gus, copy ines].all(tab => sent_to(tab, secrets) == [])
    expect [copy ann, copy di, copy gus, copy ines].all(
      tab => not tab.received_text().contains("61.7")
    )

    class.close()
    wait(2s)
    for (tab, own) in [(copy ann, first), (copy di, second)] {
      expect sent_to(tab, secrets) == [own] and not tab.received_text().contains("per_team")
      expect_marker(tab, css(".epicenter"), own)
      expect tab.is_visible("The star is the true epicenter, at {in_words(own)}.")
    }

    expect sent_to(gus, secrets) == [] and gus.count(css(".epicenter")) == 0
    expect gus.has_text(css(".empty"), "Each team had its own earthquake, so there's no epicenter")
  })
}

test "until the start, the marks and the maps have no earthquake, delay or correct distance" {
  play(() => {
    class = waiting_class(six[..3], plan: per_team_plan())
    class.form_teams(six[..3], 3)
    notice = "The earthquakes aren't drawn yet. Each team gets its own when you start."
    tab = class.marks_tab()
    expect tab.is_visible(notice)
    expect tab.texts(css("tbody tr"))[0] == "Ann ann@example.com 1 A Not sent Not sent"
    expect class.spreadsheet()[0] == "Ann,ann@example.com,1,A,,,,,,,,,,"
    tab.click("Maps")
    expect tab.is_visible(notice) and tab.count(css(".epicenter, .all-epicenters")) == 0

    class.start()
    expect becomes_true(2s, () => not tab.is_visible(notice))
  })
}

test "each team's map has its own star, and one more has them all by number" {
  play(() => {
    var class = running_class(six, plan: per_team_plan())

    // Team 3 comes late and team 2 is removed, so a team's number isn't its place in the list.
    for name in ["Gus", "Hal", "Ida"] { _ = class.admit(name) }
    class.deal()
    for station in 0..3 { class.assign(2, station, none) }
    [first, third] = class.epicenters() else panic("there are two teams")

    tab = class.maps_tab()
    expect tab.texts(css(".plan-summary dd"))[0]
      == "One for each team, within 60 km of 80 km east, 110 km north"
    expect tab.texts(css(".team-marker text")) == ["1", "3"]
    for (which, epicenter) in [("first", first), ("last", third)] {
      expect_marker(tab, css(".team-map:{which}-child .epicenter"), epicenter)
      expect tab.has_text(css(".team-map:{which}-child"), "Epicenter at {in_words(epicenter)}.")
    }

    expect_marker(tab, css(".team-marker", text: "1"), first)
    expect_marker(tab, css(".team-marker", text: "3"), third)
  })
}

test "the spreadsheet gives each student their own team's delay, marks and epicenter" {
  play(() => {
    var class = running_class(six, plan: per_team_plan())
    _ = class.admit("Gus")
    epicenters = class.epicenters()
    class.send_right_distances(six)
    for name in ["Ann", "Di"] { class.name_location(name, epicenters[0]) }
    class.close()

    rows = class.spreadsheet()
    for i, name in six {
      own = epicenters[i / 3]
      delay = class.assignment(name).delay else panic("the exercise has started")
      km = right_distance(delay)
      team_cells = if i < 3 { "0.0,1" } else { "{own.distance_to(epicenters[0])},0" }
      expect rows[i].ends_with(",{delay},{km},{km},0.0,1,,{team_cells},{own.east},{own.north}")
    }

    expect rows[6..] == ["Gus,gus@example.com,,,,,,,,,,,,"]
  })
}

// Two teams' delays may be the same by chance, so this starts exercises until C's differ.
fn class_with_two_delays_at_c() -> Class {
  var class = running_class(six, plan: per_team_plan())
  while class.assignment("Cy").delay == class.assignment("Flo").delay {
    class = class.next_exercise(six, plan: per_team_plan())
  }

  class
}

fn move_cy_to_team_2(class: Class) {
  class.assign(1, 2, none)
  class.assign(2, 2, none)
  class.assign(2, 2, "Cy")
}

test "a distance for the delay that a student had in another team is refused, and uses nothing up" {
  play(() => {
    class = class_with_two_delays_at_c()
    old_delay = class.assignment("Cy").delay
    new_delay = class.assignment("Flo").delay else panic("the exercise has started")
    tab = class.worksheet("Cy")
    offer_distance(tab, "{right_distance(old_delay)}")

    tab.set_network(:offline)
    move_cy_to_team_2(class)
    expect not tab.is_visible("{new_delay} s")
    tab.click("Send it")
    tab.set_network(:ok)
    expect becomes_true(20s, () => tab.screen().contains("Your delay has changed"))
    expect class.assignment("Cy").first is none
    expect tab.is_visible("{new_delay} s") and tab.value("Distance to the earthquake") == ""

    wait(1s)
    send_by_form(tab, "{right_distance(new_delay)}")
    class.close()
    expect class.outcome("Cy")?.calculation?.error == 0
    expect class.outcome("Cy")?.calculation?.mark == :full
  })
}

test "a question about the old delay is withdrawn once the page has the new one" {
  play(() => {
    class = class_with_two_delays_at_c()
    tab = class.worksheet("Cy")
    offer_distance(tab, "65")
    tab.set_network(:offline)
    move_cy_to_team_2(class)
    tab.set_network(:ok)
    expect becomes_true(20s, () => tab.is_visible("Team 2"))
    expect not tab.is_visible("Send it") and class.assignment("Cy").first is none
  })
}

test "a distance that was typed for one team's delay isn't left in the field for another's" {
  is_reloaded = each(false, true)
  play(() => {
    class = class_with_two_delays_at_c()
    tab = class.worksheet("Cy")
    tab.type("Distance to the earthquake", "65")
    wait(2s)

    // The page never sees him without a station.
    tab.set_network(:offline)
    move_cy_to_team_2(class)
    tab.set_network(:ok)
    if is_reloaded { tab.reload() }
    expect becomes_true(20s, () => tab.is_visible("Team 2"))
    wait(2s)
    expect tab.value("Distance to the earthquake") == ""
  })
}

test "the numbers keep their size as the map of every epicenter is enlarged" {
  set_time_limit(2m)
  play(() => {
    class = running_class(plan: per_team_plan())
    tab = class.maps_tab()
    (whole, marker) = (css(".all-epicenters .map"), css(".team-marker circle"))
    (width, marker_width) = (tab.bounding_box(whole).width, tab.bounding_box(marker).width)
    expect width >= 0.9 * tab.bounding_box(css(".all-epicenters")).width

    tab.click("Zoom in")
    expect becomes_true(5s, () => {
      (tab.bounding_box(whole).width - 2.0 * width).abs() < 1.0
        and (tab.bounding_box(marker).width - marker_width).abs() < 1.0
    })
  })
}
