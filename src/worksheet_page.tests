// A student works out their distance through the page.
import test_tabs { BrowserTab, becomes_true, css }
import server/scenarios
import ../share/setup { sample_plan, strict_plan }
import ../share/waves { WaveSpeeds }
import ./account { joined }
import ./classroom { running_class, waiting_class }
import ./exercises
import ./forms { offer_distance, send_by_form }
import ./main { play }
import ./map_scale { expect_range }

with scenarios, test_tabs

test "a student joins, waits for a team, gets their delay and sends a distance" {
  play(() => {
    class = waiting_class(["Ann", "Cy"])
    tab = joined("Bo").open_tab("/?code={class.roster().code}")
    tab.click("Join")
    expect tab.has_text(css(".empty"), "Ines will put you in a team")
    class.form_teams(["Ann", "Bo", "Cy"], 3)
    expect becomes_true(2s, () => tab.texts(css(".places li")) == ["A Ann", "B Bo (you)", "C Cy"])

    class.start()
    class.send_distance("Cy", 65)
    expect becomes_true(2s, () => tab.is_visible("1 of 3 in"))
    expect tab.texts(css(".givens dd")) == ["12.50 s", "distance = delay × 8 km/s"]
    expect tab.is_visible("160 km east, 170 km north")
    expect tab.attribute(css(".seismogram .delay"), "width") == "200"  // 12.5 of 20 s, in 320 units
    expect tab.count(css(".range")) == 0

    send_by_form(tab, "99.5")
    expect tab.is_visible("You sent 99.5 km.") and not tab.is_visible("Send distance")
    expect tab.texts(css(".places li")) == ["A Ann Working", "B Bo (you) Sent", "C Cy Sent"]
    expect_range(tab, css(".range"), 1, 99.5)
  })
}

test "a rule of two speeds is spelled out" {
  play(() => {
    var plan = sample_plan()
    plan.setup.rule = :speeds(WaveSpeeds { p: 6, s: 3.5 })
    class = running_class(plan: plan)

    // In 50 km, the S wave takes 14.286 s and the P wave 8.333 s.
    expect class.worksheet("Ann").texts(css(".givens dd"))
      == ["5.95 s", "distance = delay × Vp × Vs ÷ (Vp − Vs) Vp = 6 km/s, Vs = 3.5 km/s"]
  })
}

test "a slip of the fingers isn't sent" {
  play(() => {
    class = running_class()
    tab = class.worksheet("Ann")
    for typed in ["fifty", "-50", "50.04"] {
      offer_distance(tab, typed)
      expect tab.count(css(".field-error")) == 1 and not tab.is_visible("Send it")
    }

    offer_distance(tab, "500")
    expect tab.is_visible("Send 500 km for station A?")
    tab.click("Cancel")
    expect class.assignment("Ann").first is none
  })
}

test "a distance whose reply is lost is sent once, with no complaint" {
  play(() => {
    class = running_class()
    tab = class.worksheet("Ann")
    tab.set_network(:lost_reply(1))
    send_by_form(tab, "50")
    test_tabs.wait(30s)
    expect tab.is_visible("You sent 50 km.") and not tab.screen().contains("already")
  })
}

test "a distance worked out for one station isn't taken for another" {
  play(() => {
    class = running_class()
    tab = class.worksheet("Ann")
    offer_distance(tab, "50")
    class.assign(1, 0, none)
    class.assign(1, 3, "Ann")
    test_tabs.wait(2s)
    if tab.is_visible("Send it") { tab.click("Send it") }
    expect class.assignment("Ann").first is none
    expect tab.is_visible("9.38 s") and tab.value("Distance to the earthquake") == ""
  })
}

test "before the start a worksheet has no delay, and a stranger's looks like a deleted one" {
  play(() => {
    class = waiting_class(["Ann", "Bo", "Cy"], plan: strict_plan())
    class.form_teams(["Ann", "Bo", "Cy"], 3)
    ann = class.worksheet("Ann")
    expect ann.is_visible("You'll get your station's delay when Ines starts the exercise.")
    expect class.spreadsheet()[0] == "Ann,ann@example.com,1,A,6.25,50.0,,,,,,,80.0,110.0"

    gone = "That exercise has been deleted, or you aren't part of it."
    expect joined("Zoe").open_tab(ann.address()).is_visible(gone)
    class.ines.send(Server.exercises.delete(class.id))
    expect becomes_true(3s, () => ann.is_visible(gone))
  })
}
