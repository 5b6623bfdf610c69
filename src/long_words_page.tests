// Whatever people type, with spaces or without, has to wrap and fit on a small phone.
import test_tabs { BrowserTab, css }
import server/scenarios
import ../share/grid { at }
import ../share/setup { sample_plan }
import ./classroom { waiting_class }
import ./main { play }

with scenarios, test_tabs

const phone_width = 360

fn on_phone(tab: BrowserTab) -> BrowserTab {
  tab.resize(phone_width, 740)
  tab
}

// The words are on the screen, and nothing that holds them is cut off or scrolls sideways.
fn expect_fits(tab: BrowserTab, words: Str) {
  holders = css("html, body *", showing: words)
  expect not tab.overflows_horizontally(holders)
  for box in tab.bounding_boxes(holders) {
    expect box.x >= 0.0 and box.x + box.width <= F64(phone_width)
  }
}

fn expect_question_fits(tab: BrowserTab, button: Str, words: Str) {
  tab.click(button)
  expect tab.has_text(css("dialog"), words)
  expect_fits(tab, words)
  tab.click(css("dialog button", text: "Cancel"))
}

test "a title with no spaces fits wherever it's shown" {
  set_time_limit(5m)
  var plan = sample_plan()
  title = each(Text("GEOP2010_Lab03_Erdbebenlokalisierung_Gruppe_B"), "W".repeat(80))
  plan.setup.title = title
  play(() => {
    class = waiting_class(["Ann", "Bo", "Cy"], plan: plan)
    class.form_teams(["Ann", "Bo", "Cy"], 3)
    ines = on_phone(class.ines.open_tab("/"))
    expect_fits(ines, title)
    ines.click(css(".exercise-card"))
    for button in ["Start exercise", "Delete"] { expect_question_fits(ines, button, title) }

    class.start()
    ann = on_phone(class.student("Ann").open_tab("/"))
    expect_fits(ann, title)
    ann.click(css(".exercise-card"))
    expect_fits(ann, title)
    ines.reload()
    expect_question_fits(ines, "Close exercise", title)

    class.send_distances([("Ann", 50), ("Bo", 100), ("Cy", 65)])
    class.name_location("Ann", at(80, 110))
    class.close()
    ann.reload()
    expect ann.is_visible("Your calculation")
    expect_fits(ann, title)
    for button in ["Marks", "Maps", "Teams", "Use again"] {
      ines.click(button)
      expect_fits(ines, title)
    }
  })
}
