// An instructor reads the marks through the page.
import test_tabs { css }
import server/scenarios
import ../share/grid { at }
import ./classroom { Class, download_marks, running_class, six }
import ./main { play }
import ./map_scale { expect_marker, expect_range }

with scenarios, test_tabs

// Team 1 has finished after a redo, team 2 is waiting for Flo, and Gus came too late.
fn busy_class() -> Class {
  var class = running_class(six)
  _ = class.admit("=Gus")
  class.send_distances([("Ann", 50), ("Bo", 80), ("Cy", 68), ("Di", 49.5), ("Ed", 101)])
  class.ask_redo("Ann", 1)
  class.send_redo("Bo", 1, 100)
  class.name_location("Cy", at(86, 118))
  class
}

test "the table and the spreadsheet have each student's two marks" {
  play(() => {
    class = busy_class()
    tab = class.teams_tab()
    expect tab.texts(css(".team-card .badge")) == ["Location named", "2 of 3 in"]
    expect not tab.received_text().contains(`"epicenter":`)  // This tab can be projected.

    tab.click("Marks")
    expect tab.texts(css(".stats dd")) == [
      "3 of 6",
      "1 half, 1 wrong, 1 not sent",
      "0 of 2",
      "1 half, 0 wrong, 1 not sent",
      "1 of 2",
    ]
    expect tab.texts(css("tbody tr")) == [
      "Ann ann@example.com 1 A 50.0 50.0 0.0 Full marks 10.0 Half marks",
      "Bo bo@example.com 1 B 100.0 80.0 -20.0 No marks 100.0 10.0 Half marks",
      "Cy cy@example.com 1 C 65.0 68.0 3.0 Half marks 10.0 Half marks",
      "Di di@example.com 2 A 50.0 49.5 -0.5 Full marks Not sent",
      "Ed ed@example.com 2 B 100.0 101.0 1.0 Full marks Not sent",
      "Flo flo@example.com 2 C 65.0 Not sent Not sent",
      "=Gus =gus@example.com No station",
    ]

    lines = download_marks(tab)
    expect tab.downloads()[0].name == "Basin quake marks.csv"
    expect lines[0].ends_with("Team's mark,Epicenter east (km),Epicenter north (km)")
    expect lines[1..] == [
      `Ann,ann@example.com,1,A,6.25,50.0,50.0,0.0,1,,10.0,0.5,80.0,110.0`,
      `Bo,bo@example.com,1,B,12.50,100.0,80.0,-20.0,0,100.0,10.0,0.5,80.0,110.0`,
      `Cy,cy@example.com,1,C,8.13,65.0,68.0,3.0,0.5,,10.0,0.5,80.0,110.0`,
      `Di,di@example.com,2,A,6.25,50.0,49.5,-0.5,1,,,,80.0,110.0`,
      `Ed,ed@example.com,2,B,12.50,100.0,101.0,1.0,1,,,,80.0,110.0`,
      `Flo,flo@example.com,2,C,8.13,65.0,,,,,,,80.0,110.0`,
      `'=Gus,'=gus@example.com,,,,,,,,,,,,`,
    ]
  })
}

test "each team's map has its own circles and pin" {
  play(() => {
    class = busy_class()
    tab = class.maps_tab()
    expect tab.texts(css(".plan-summary dd")) == [
      "80 km east, 110 km north",
      "distance = delay × 8 km/s",
      "Full marks within 2 km, and half within 4 km.",
      "Full marks within 5 km, and half within 10 km.",
    ]
    expect tab.texts(css(".team-map > p"))
      == ["Named 86 km east, 118 km north, 10 km off.", "No location named."]
    expect tab.count(css(".team-map:first-child .range")) == 4 and tab.count(css(".map")) == 2
    expect_range(tab, css(".team-map:last-child .range.station-1"), 1, 101)
    expect_marker(tab, css(".pin"), at(86, 118))
    expect_marker(tab, css(".team-map:last-child .epicenter"), at(80, 110))
  })
}

test "an exercise that nobody has joined has empty marks and maps" {
  play(() => {
    class = classroom.waiting_class([])
    tab = class.marks_tab()
    expect tab.is_visible("Nobody has joined yet.")
    tab.click("Maps")
    expect tab.is_visible("Each team's map will be here.")
    expect tab.has_text(css(".alert"), "keep it off the projector")
  })
}
