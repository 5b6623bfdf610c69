// An instructor frees an absent student's station, which may leave a team too small to fix a point.
import test_tabs { BrowserTab, becomes_true, css, wait }
import server/scenarios
import ../share/grid { at }
import ../share/setup { strict_plan }
import ./classroom { Class, running_class }
import ./main { play }

with scenarios, test_tabs

test "a team that's left with two distances waits for a third member" {
  play(() => {
    var class = running_class()
    class.send_distances([("Ann", 50), ("Bo", 100)])
    class.assign(1, 2, none)
    expect ["Ann", "Bo"].all(name => class.assignment(name).board is none)
    expect class.ask_redo("Ann", 1) fails e and e.kind is :invalid
    expect class.name_location("Bo", at(64, 198)) fails e and e.kind is :invalid

    _ = class.admit("Di")
    class.assign(1, 3, "Di")
    expect class.assignment("Ann").board is none
    class.send_distance("Di", 75)
    expect ["Ann", "Bo", "Di"].all(name => class.radii(name) == [50, 100, 75])
    class.name_location("Ann", at(80, 110))
    class.close()
    expect class.outcome("Di")?.location?.mark == :full
  })
}

// Frees one of team 1's stations through the page, and returns any warning that came first.
fn free_by_dialog(tab: BrowserTab, station: Str, owner: Str) -> List<Text> {
  tab.click("Change station {station} of team 1")
  warnings = tab.texts(css("dialog .alert"))
  tab.click("Take it from {owner}")
  warnings.map(it => it.replace("Think before leaving this station free. ", ""))
}

fn warnings(tab: BrowserTab) -> List<Text> { tab.texts(css(".alert.warning")) }

test "its worksheets and the Teams tab say what it needs, until it has that" {
  play(() => {
    var class = running_class()
    class.send_distances([("Ann", 50), ("Bo", 100)])
    (ines, ann) = (class.teams_tab(), class.worksheet("Ann"))
    expect warnings(ines).is_empty() and warnings(ann).is_empty()
    expect free_by_dialog(ines, "C", "Cy") == [
      "The team would need one more member, and would see no circles until it has three distances.",
    ]
    expect warnings(ines) == ["This team needs one more member."]
    expect ines.texts(css(".team-card .badge")) == ["2 of 2 in"]

    wait(2s)
    for tab in [ann, class.worksheet("Bo")] {
      expect warnings(tab)
        == ["Your team needs one more member, since it takes three circles to fix a point."]
      expect tab.count(css(".range")) == 1 and not tab.is_visible("Name this location")
    }

    expect class.worksheet("Cy").count(css(".range")) == 0
    _ = class.admit("Di")
    wait(2s)
    ines.click("Change station D of team 1")
    ines.type("Give it to", "Di")
    ines.press("enter")
    expect warnings(ines).is_empty() and becomes_true(2s, () => warnings(ann).is_empty())
    class.send_distance("Di", 75)
    expect becomes_true(2s, () => ann.texts(css(".radius")) == ["50 km", "100 km", "75 km"])
  })
}

test "the warning before each station is freed says what then happens" {
  play(() => {
    class = running_class(["Ann", "Bo", "Cy", "Di"], team_size: 4)
    ines = class.teams_tab()
    expect free_by_dialog(ines, "D", "Di").is_empty()
    expect free_by_dialog(ines, "C", "Cy")[0].starts_with("The team would need one more member,")
    expect free_by_dialog(ines, "B", "Bo")[0].starts_with("The team would need two more members,")
    expect warnings(ines) == ["This team needs two more members."]
    expect class.worksheet("Ann").has_text(css(".alert"), "Your team needs two more members,")
    expect free_by_dialog(ines, "A", "Ann")
      == ["The team would have nobody left, so it would be removed."]
    expect class.lineup().is_empty()
  })
}

test "if the exercise closes first, it sees its circles and its own marks, and has no location" {
  play(() => {
    class = running_class(plan: strict_plan())
    class.assign(1, 2, none)
    class.send_distances([("Ann", 50), ("Bo", 101.5)])
    expect ["Ann", "Bo"].all(name => class.assignment(name).board is none)

    class.close()
    for (name, mark) in [("Ann", "Full marks"), ("Bo", "Half marks")] {
      tab = class.worksheet(name)
      expect tab.texts(css(".radius")) == ["50 km", "101.5 km"] and tab.count(css(".range")) == 2
      expect tab.is_visible("The star is the true epicenter, at 80 km east, 110 km north.")
      expect tab.texts(css(".mark")) == [mark, "Not sent"] and warnings(tab).is_empty()
    }

    expect warnings(class.teams_tab()).is_empty()
    expect class.spreadsheet() == [
      `Ann,ann@example.com,1,A,6.25,50.0,50.0,0.0,1,,,,80.0,110.0`,
      `Bo,bo@example.com,1,B,12.50,100.0,101.5,1.5,0.5,,,,80.0,110.0`,
      `Cy,cy@example.com,,,,,,,,,,,,`,
    ]
  })
}

test "a team that's left with three distances sees its circles at once, and is then fixed" {
  play(() => {
    class = running_class(["Ann", "Bo", "Cy", "Di"], team_size: 4)
    class.send_distances([("Ann", 50), ("Bo", 100), ("Cy", 65)])
    ines = class.teams_tab()
    expect free_by_dialog(ines, "D", "Di")
      == ["The team would see its circles at once, and nobody could join it after that."]
    expect ines.texts(css(".team-card .badge")) == ["Comparing circles"]
    expect class.radii("Ann") == [50, 100, 65]
    expect class.assign(1, 3, "Di") fails e and e.message.contains("has seen its circles")
  })
}
