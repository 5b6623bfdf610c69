// An instructor forms teams through the page.
import test_tabs { BrowserTab, becomes_true, css, wait }
import server/scenarios
import ../share/setup { strict_plan }
import ./account { joined }
import ./classroom { running_class, six, waiting_class }
import ./main { play }
import ./enrollment

with scenarios, test_tabs

test "an instructor watches the class join, deals it, trades two students and starts" {
  play(() => {
    var class = waiting_class(["Cy", "Ann"])
    tab = class.ines.open_tab("/")
    expect tab.texts(css(".exercise-card")) == ["Not started Basin quake 2 students"]
    tab.click(css(".exercise-card"))
    expect tab.texts(css(".join-code")) == [class.roster().code]
    expect tab.is_disabled("Start exercise") and not tab.is_visible("Deal into teams")

    for name in ["Bo", "Di", "Ed", "Flo", "Gus"] { _ = class.admit(name) }
    expect becomes_true(2s, () => tab.is_visible("7 waiting for a station"))
    expect tab.texts(css(".waiting span")) == ["Ann", "Bo", "Cy", "Di", "Ed", "Flo", "Gus"]
    wait(1s)
    tab.click("Remove Gus")
    tab.click("Remove")
    tab.type("Team size", "About 3 each")
    tab.click("Deal into teams")
    expect tab.is_visible("2 teams") and tab.is_visible("0 waiting for a station")

    for i, name in six { class.assign(i / 3 + 1, i % 3, name) }
    wait(2s)
    tab.click("Change station B of team 1")
    tab.type("Give it to", "fl")
    expect tab.texts(css("[role=option]")) == ["Flo Team 2, station C"]
    tab.press("enter")
    expect tab.texts(css(".places .name")) == ["Ann", "Flo", "Cy", "Free", "Di", "Ed", "Bo", "Free"]

    tab.click("Start exercise")
    tab.click("Start")
    expect tab.is_visible("Running") and not tab.is_visible("Edit")
    expect tab.texts(css(".team-card .badge")) == ["0 of 3 in", "0 of 3 in"]
  })
}

test "an instructor can tell which of two students of one name gets a station" {
  play(() => {
    class = running_class()
    for mailbox in ["sam.lee", "sam.roy"] {
      _ = joined(mailbox, shown_as: "Sam").send(Server.enrollment.join(class.roster().code))
    }

    tab = class.teams_tab()
    tab.click("Change station C of team 1")
    expect tab.texts(css("[role=option]"))
      == ["Sam (sam.lee@example.com) Waiting", "Sam (sam.roy@example.com) Waiting"]
    tab.type("Give it to", "roy")
    tab.press("enter")
    expect class.place(1, 2).owner?.email == "sam.roy@example.com"
  })
}

test "the copied link fills in the code" {
  play(() => {
    class = waiting_class([])
    tab = class.teams_tab()
    tab.click("Copy a link")
    address = "/?code={class.roster().code}"
    expect tab.copied() is some(link) and link.starts_with("http") and link.ends_with(address)
    joined("Ann").open_tab(address).click("Join")
    expect class.roster().waiting.map(it => it.name) == ["Ann"]
  })
}

test "an instructor deletes an exercise" {
  play(() => {
    class = waiting_class(["Ann", "Bo", "Cy"])
    class.form_teams(["Ann", "Bo", "Cy"], 3)
    tab = class.teams_tab()
    tab.click("Delete")
    tab.click("Delete it")
    expect tab.is_visible("You haven't set an exercise yet.")
  })
}

test "the instructor is told who has no station, and can send everyone back to wait" {
  play(() => {
    var class = waiting_class(six[..3], plan: strict_plan())
    class.form_teams(six[..3], 3)
    _ = class.admit("Di")
    tab = class.teams_tab()
    expect tab.is_visible(
      "A new team takes three. Until then, give them a free station or an absent student's."
    )
    expect question_before(tab, "Start exercise").ends_with(" One student has no station yet.")

    _ = class.admit("Ed")
    wait(2s)
    expect question_before(tab, "Start exercise").ends_with(" 2 students have no station yet.")

    tab.click("Clear teams")
    expect tab.is_visible("Send everyone back to wait?")
    tab.click("Clear")
    expect tab.is_visible("0 teams") and tab.is_visible("5 waiting for a station")
    expect tab.is_disabled("Start exercise")
    expect tab.texts(css("select[name=size] option")) == ["About 3 each", "About 4 each"]
    expect tab.value("Team size") == "4"
  })
}

// Presses a button, and returns the detail of its question, which it then cancels.
fn question_before(tab: BrowserTab, button: Str) -> Text {
  tab.click(button)
  detail = tab.texts(css("dialog p")).join(" ")
  tab.click("Cancel")
  detail
}

test "once it's running, unfinished teams are counted, and only a waiting student is offered" {
  play(() => {
    tab = running_class(six, plan: strict_plan()).teams_tab()
    expect question_before(tab, "Close exercise").starts_with("2 teams haven't named a location. ")

    tab.click("Change station D of team 1")
    expect tab.count(css("[role=option]")) == 0 and not tab.screen().contains("Nobody")
    tab.type("Give it to", "Flo")
    expect tab.count(css("[role=option]")) == 0 and tab.is_visible("Nobody has that name.")
  })
}
