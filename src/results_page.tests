// Students see their marks through the page.
import test_tabs { becomes_true, css }
import server/scenarios
import ../share/grid { at }
import ../share/setup { strict_plan }
import ./classroom { running_class }
import ./main { play }
import ./map_scale { expect_marker }

with scenarios, test_tabs

test "closing shows a student the epicenter and two separate marks" {
  play(() => {
    class = running_class()
    class.send_distances([("Ann", 50), ("Bo", 80), ("Cy", 68)])
    class.ask_redo("Ann", 1)
    class.send_redo("Bo", 1, 100)
    class.name_location("Cy", at(83, 114))
    bo = class.worksheet("Bo")
    expect bo.count(css(".epicenter")) == 0 and not bo.received_text().contains(`"epicenter":`)

    ines = class.teams_tab()
    ines.click("Close exercise")
    ines.click("Close it")
    expect becomes_true(2s, () => bo.is_visible("Closed"))
    expect bo.received_text().contains(`"epicenter":`)
    expect_marker(bo, css(".epicenter"), at(80, 110))
    expect bo.is_visible("The star is the true epicenter, at 80 km east, 110 km north.")
    expect bo.texts(css(".own-mark dd")) == ["12.50 s", "100 km", "80 km, 20 km too short"]
    expect bo.texts(css(".team-mark dd")) == ["83 km east, 114 km north", "5 km"]
    expect bo.texts(css(".mark")) == ["No marks", "Full marks"]
    expect bo.has_text(css(".own-mark"), "Full marks within 2 km, and half within 4 km. Your redo")
    expect bo.has_text(css(".team-mark"), "Full marks within 5 km, and half within 10 km.")
    expect bo.texts(css(".places li")) == ["A Ann 50 km", "B Bo 80 100 km", "C Cy 68 km"]
    expect bo.count(css("main form")) == 0

    cy = class.worksheet("Cy")
    expect cy.texts(css(".own-mark dd")) == ["8.13 s", "65 km", "68 km, 3 km too long"]
    expect cy.texts(css(".mark")) == ["Half marks", "Full marks"]
    expect not cy.has_text(css(".own-mark"), "Your redo")
  })
}

test "an exercise can close on a team that hasn't finished" {
  play(() => {
    var class = running_class()
    _ = class.admit("Di")
    class.send_distance("Ann", 50)
    ines = class.teams_tab()
    ines.click("Close exercise")
    expect ines.has_text(css("dialog"), "1 team hasn't named a location.")
    ines.click("Close it")

    expect class.worksheet("Ann").texts(css(".mark")) == ["Full marks", "Not sent"]
    bo = class.worksheet("Bo")
    expect bo.texts(css(".mark")) == ["Not sent", "Not sent"] and bo.count(css(".range")) == 1
    di = class.worksheet("Di")
    expect di.count(css(".mark")) == 0 and di.count(css(".range")) == 0
    expect di.count(css(".epicenter")) == 1
  })
}

test "a redo that never comes is used up, and changes no circle" {
  play(() => {
    class = running_class(plan: strict_plan())
    class.send_distances([("Ann", 50), ("Bo", 80), ("Cy", 65)])
    class.name_location("Ann", at(83, 114))
    class.ask_redo("Bo", 1)
    expect class.teams_tab().texts(css(".team-card .badge")) == ["Location named"]
    class.name_location("Cy", at(80, 110))
    class.close()

    bo = class.worksheet("Bo")
    expect bo.texts(css(".radius")) == ["50 km", "80 km", "65 km"]
    expect bo.count(css(".range")) == 3 and bo.count(css(".range.replaced")) == 0
    expect bo.texts(css(".mark")) == ["No marks", "Full marks"]
    expect not bo.screen().contains("Your redo")
    expect class.worksheet("Ann").is_visible("50 km, exactly right")
    expect class.marks_tab().texts(css(".stats > div")).last()
      == "Teams that used their redo 1 of 1"
    expect class.spreadsheet()[1]
      == "Bo,bo@example.com,1,B,12.50,100.0,80.0,-20.0,0,,0.0,1,80.0,110.0"
  })
}

test "a student who corrects and then redoes a distance is told that the redo went on the map" {
  play(() => {
    class = running_class(plan: strict_plan())
    class.send_distance("Bo", 1_000)
    class.correct("Bo", 80)
    class.send_distances([("Ann", 50), ("Cy", 65)])
    class.ask_redo("Ann", 1)
    class.send_redo("Bo", 1, 100)
    expect class.worksheet("Ann")
      .is_visible("Bo has redone their distance. The dashed circle is the one that it replaced.")
    class.close()

    bo = class.worksheet("Bo")
    expect bo.is_visible("1000 km, 900 km too long")
    expect bo.has_text(css(".own-mark"), "Your redo went on the team's map")
    expect not bo.screen().contains("correction")
    expect bo.is_visible("Your team didn't name a location before the exercise closed.")
    expect class.spreadsheet()[1]
      == "Bo,bo@example.com,1,B,12.50,100.0,1000.0,900.0,0,100.0,,,80.0,110.0"
  })
}
