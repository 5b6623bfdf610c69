// A student corrects their distance through the page.
import test_tabs { BrowserTab, becomes_true, css, wait }
import server/scenarios
import ../share/grid { Km }
import ./classroom { running_class }
import ./forms { correct_by_form, offer_correction, offer_distance }
import ./main { play }
import ./map_scale { expect_range }

with scenarios, test_tabs

const too_late = "Your team's circles have appeared, so it's too late to correct your distance."

fn radii(tab: BrowserTab) -> List<Text> { tab.texts(css(".radius")) }

// Ids are hex, so a bare number could turn up in one.
fn was_sent(tab: BrowserTab, distance: Str) -> Bool {
  [":{distance}", ":\"{distance}"].any(it => tab.received_text().contains(it))
}

test "a corrected distance is the one that everyone sees, and the redo is still there" {
  play(() => {
    class = running_class()
    (ann, bo, cy) = (class.worksheet("Ann"), class.worksheet("Bo"), class.worksheet("Cy"))
    class.send_distance("Cy", 650)
    expect becomes_true(2s, () => cy.is_visible("You sent 650 km."))
    correct_by_form(cy, "65")
    for step in 0..3 {
      if step == 2 {
        scenarios.kill()
        scenarios.start([])
      }

      if step > 0 { cy.reload() }
      expect cy.texts(css(".sent-distance .row > *"))
        == ["You corrected it to 65 km.", "Correct it"]
      expect_range(cy, css(".range"), 2, 65)
      expect not cy.is_visible("Send correction")
    }

    ines = class.teams_tab()
    expect ines.texts(css(".team-card li"))
      == ["A Ann Change", "B Bo Change", "C Cy Sent", "D Free Fill"]
    expect ines.texts(css(".team-card .badge")) == ["1 of 3 in"]

    class.send_distances([("Ann", 50), ("Bo", 100)])
    for tab in [ann, bo, cy] {
      expect becomes_true(30s, () => radii(tab) == ["50 km", "100 km", "65 km"])
      expect tab.is_visible("1 redo left") and not tab.is_visible("Correct it")
    }

    ines.click("Maps")
    for n, km in [50, 100, 65] { expect_range(ines, css(".range.station-{n}"), n, Km(km)) }
    expect ines.count(css(".range")) == 3
    expect was_sent(cy, "650") and not was_sent(ann, "650") and not was_sent(bo, "650")

    ann.click("Ask Bo to redo station B")
    ann.click("Use our redo")
    expect ann.is_visible("Redo used")
  })
}

test "a correction has the usual limits and comma, and the last one stands" {
  play(() => {
    class = running_class()
    class.send_distance("Ann", 40)
    ann = class.worksheet("Ann")
    correct_by_form(ann, "45,5")
    for typed in ["-1", "100000.1", ""] {
      offer_correction(ann, typed)
      expect ann.count(css(".field-error")) == 1 and not ann.is_visible("Send it")
      expect ann.is_visible("You corrected it to 45.5 km.")
    }

    expect class.assignment("Ann").correction == 45.5
    correct_by_form(ann, "50")
    class.send_distances([("Bo", 100), ("Cy", 65)])
    expect becomes_true(2s, () => radii(ann) == ["50 km", "100 km", "65 km"])
  })
}

test "it's offered from when a student's distance is in, to a short team too, until the close" {
  play(() => {
    class = running_class()
    class.send_distance("Ann", 55)
    (ann, bo) = (class.worksheet("Ann"), class.worksheet("Bo"))
    expect ann.is_visible("Correct it") and not bo.is_visible("Correct it")

    class.send_distance("Bo", 90)
    class.assign(1, 2, none)
    wait(2s)
    correct_by_form(bo, "100")
    expect bo.is_visible("You corrected it to 100 km.") and ann.is_visible("You sent 55 km.")

    class.close()
    expect becomes_true(2s, () => radii(bo) == ["55 km", "100 km"])
    expect not bo.is_visible("Correct it")
  })
}

test "a student who thinks better of it sends nothing, and keeps their place on the page" {
  play(() => {
    class = running_class()
    class.send_distance("Ann", 50)
    ann = class.worksheet("Ann")
    ann.click("Correct it")
    expect ann.is_focused("Your corrected distance")
    offer_correction(ann, "55")
    ann.click("Cancel")
    ann.click("Leave it as it is")
    expect ann.is_focused(css(".sent-distance")) and not ann.is_visible("Send correction")
    expect class.assignment("Ann").correction is none
  })
}

test "a correction from a page that hasn't caught up with the circles is refused, and says why" {
  play(() => {
    class = running_class()
    class.send_distances([("Ann", 50), ("Bo", 80)])
    bo = class.worksheet("Bo")
    offer_correction(bo, "100")
    bo.set_network(:late_request(2s), only: "correct_distance")
    bo.click("Send it")
    class.send_distance("Cy", 65)
    wait(10s)
    expect bo.screen().contains(too_late)
    for tab in [bo, class.worksheet("Ann"), class.worksheet("Cy")] {
      expect radii(tab) == ["50 km", "80 km", "65 km"] and not tab.is_visible("Correct it")
    }
  })
}

test "a correction whose reply is lost isn't sent again over a later one, or called too late" {
  play(() => {
    class = running_class()
    class.send_distances([("Ann", 50), ("Bo", 80)])
    bo = class.worksheet("Bo")
    offer_correction(bo, "90")
    bo.set_network(:lost_reply(1))
    bo.click("Send it")
    expect class.assignment("Bo").correction == 90
    class.correct("Bo", 100)
    class.send_distance("Cy", 65)
    wait(30s)
    expect radii(bo) == ["50 km", "100 km", "65 km"] and not bo.screen().contains(too_late)
  })
}

test "a redo is shown as replacing the distance that the team saw" {
  play(() => {
    class = running_class()
    (ann, bo, cy) = (class.worksheet("Ann"), class.worksheet("Bo"), class.worksheet("Cy"))
    class.send_distance("Bo", 17.3)
    wait(2s)
    correct_by_form(bo, "80")
    class.send_distances([("Ann", 50), ("Cy", 65)])
    class.ask_redo("Ann", 1)
    class.send_redo("Bo", 1, 100)
    for is_closed in [false, true] {
      if is_closed { class.close() }
      wait(2s)
      for tab in [ann, bo, cy] {
        expect radii(tab) == ["50 km", "80 100 km", "65 km"]
        expect_range(tab, css(".range.replaced"), 1, 80)
      }
    }

    expect was_sent(bo, "17.3") and not was_sent(ann, "17.3") and not was_sent(cy, "17.3")
  })
}

test "a student is told at each stage that it's their first distance that's marked" {
  play(() => {
    class = running_class()
    cy = class.worksheet("Cy")
    offer_distance(cy, "650")
    expect cy.has_text(css("dialog"), "you're marked on. A correction or a redo won't change that.")
    cy.click("Send it")
    wait(1s)
    offer_correction(cy, "65")
    expect cy.has_text(css("dialog"), "Send 65 km for station C?")
    expect cy.has_text(css("dialog"), "It changes your circle, but not your mark.")
    cy.click("Send it")
    expect cy.is_visible("You're marked on your first distance, 650 km.")

    class.send_distances([("Ann", 50), ("Bo", 100)])
    expect becomes_true(2s, () => radii(cy).size == 3)
    expect cy.is_visible("You're marked on your first distance, 650 km.")

    class.close()
    expect becomes_true(2s, () => cy.texts(css(".mark")) == ["No marks", "Not sent"])
    expect cy.texts(css(".own-mark dd")) == ["8.13 s", "65 km", "650 km, 585 km too long"]
    expect cy.has_text(
      css(".own-mark"),
      "Your correction went on the team's map, but it's your first",
    )
    expect not class.worksheet("Ann").screen().contains("correction")
    expect class.spreadsheet()[2] == "Cy,cy@example.com,1,C,8.13,65.0,650.0,585.0,0,,,,80.0,110.0"
  })
}
