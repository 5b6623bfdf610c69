// Whatever people type, with spaces or without, has to wrap and fit on a small phone.
import test_tabs { BrowserTab, css, wait }
import server/scenarios
import ../share/grid { at }
import ../share/setup { sample_plan }
import ./classroom { Class, waiting_class }
import ./exercises
import ./main { play }
import ./people { invited }

with scenarios, test_tabs

const phone_width = 360

fn on_phone(tab: BrowserTab) -> BrowserTab {
  tab.resize(phone_width, 740)
  tab
}

// The words are on the screen, and nothing that holds them is cut off or scrolls sideways.
fn expect_fits(tab: BrowserTab, words: Str) {
  // The table's box juts 10 px into the page's margins by design, so this skips the two around it.
  holders =
    css("html, body :not(.teach-panel:has(table), .teach-panel > :has(table))", showing: words)
  expect not tab.overflows_horizontally(holders)
  for box in tab.bounding_boxes(holders) {
    expect box.x >= 0.0 and box.x + box.width <= F64(phone_width)
  }
}

fn expect_question_fits(tab: BrowserTab, button: Str, words: Str) {
  tab.click(button)
  expect tab.has_text(css("dialog"), words)
  expect_fits(tab, words)
  tab.click(css("dialog button", text: "Cancel"))
}

test "a title with no spaces fits wherever it's shown" {
  set_time_limit(5m)
  var plan = sample_plan()
  title = each(Text("GEOP2010_Lab03_Erdbebenlokalisierung_Gruppe_B"), "W".repeat(80))
  plan.setup.title = title
  play(() => {
    class = waiting_class(["Ann", "Bo", "Cy"], plan: plan)
    class.form_teams(["Ann", "Bo", "Cy"], 3)
    ines = on_phone(class.ines.open_tab("/"))
    expect_fits(ines, title)
    ines.click(css(".exercise-card"))
    for button in ["Start exercise", "Delete"] { expect_question_fits(ines, button, title) }

    class.start()
    ann = on_phone(class.student("Ann").open_tab("/"))
    expect_fits(ann, title)
    ann.click(css(".exercise-card"))
    expect_fits(ann, title)
    ines.reload()
    expect_question_fits(ines, "Close exercise", title)

    class.send_distances([("Ann", 50), ("Bo", 100), ("Cy", 65)])
    class.name_location("Ann", at(80, 110))
    class.close()
    ann.reload()
    expect ann.is_visible("Your calculation")
    expect_fits(ann, title)
    for button in ["Marks", "Maps", "Teams", "Use again"] {
      ines.click(button)
      expect_fits(ines, title)
    }
  })
}

// Every text that someone typed has this in it, so wherever one is shown, it's checked.
const wide = "WWWWWWWWWW"

fn long_word(first: Str, size: Int) -> Text { first + "W".repeat(size - first.size) }

// A name is also the start of an address, which can't be much longer than this.
fn long_names() -> List<Text> { ["A", "B", "C", "D"].map(first => long_word(first, 60)) }

// The first three students are a team, and the last is waiting.
fn class_of_long_words() -> Class {
  var plan = sample_plan()
  plan.setup.title = long_word("T", 80)
  plan.setup.briefing = long_word("B", 1_000)
  (ines, _) = invited(long_word("I", 60), :instructor)
  var class = Class { id: ines.send(Server.exercises.create(plan)), ines }
  for name in long_names()[..3] { _ = class.admit(name) }
  class.form_teams(long_names()[..3].map(name => name[..]), 3)
  _ = class.admit(long_names()[3])
  class
}

test "titles, briefings, names and addresses fit on every screen, at every stage" {
  set_time_limit(5m)
  [ann, bo, cy, di] = long_names() else panic("there are four")
  play(() => {
    class = class_of_long_words()
    ines = on_phone(class.ines.open_tab("/people"))
    expect_fits(ines, wide)
    ines.visit(class.address())
    for button in ["Remove {di}", "Change station A of team 1"] {
      expect_question_fits(ines, button, wide)
    }

    students = [ann, di].map(name => on_phone(class.student(name).open_tab("/")))
    for tab in students { expect_fits(tab, wide) }
    for step in 0..5 {
      if step == 1 { class.start() }
      if step == 2 { class.send_distances([(ann, 50), (bo, 100), (cy, 65)]) }
      if step == 3 {
        expect_question_fits(students[0], "Ask {bo} to redo station B", wide)
        class.ask_redo(bo, 0)
        class.name_location(cy, at(80, 110))
      }

      if step == 4 { class.close() }
      for tab in students {
        tab.visit("/exercises/{class.id}")
        expect_fits(tab, wide)
      }

      for part in ["teams", "marks", "maps"] {
        ines.visit(class.address(rest: "?tab={part}"))
        expect_fits(ines, wide)
      }
    }
  })
}

test "a title fits where a form quotes it, as an earlier draft or as someone else's change" {
  set_time_limit(5m)
  play(() => {
    class = waiting_class([])
    tab = on_phone(class.ines.open_tab("/new"))
    tab.type("Title", long_word("T", 80))
    wait(2s)
    tab.reload()
    wait(2s)
    expect tab.is_visible("Continue here") and tab.has_text(css("dd"), wide)
    expect_fits(tab, wide)

    tab.visit(class.address(rest: "/edit"))
    tab.type("Title", long_word("U", 80))
    other = class.edit_form()
    other.type("Title", long_word("V", 80))
    other.click("Save changes")
    tab.click("Save changes")
    expect tab.has_text(css("form"), long_word("V", 80))
    expect_fits(tab, wide)
  })
}
