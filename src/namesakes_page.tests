// No screen may leave it to a guess which of two students of one name is meant. The Teams tab may
// be on a projector, though, so it shows nobody else's address.
import random
import test_tabs { BrowserTab, css }
import unicode
import server/scenarios
import ./account { joined }
import ./classroom { Class, waiting_class }
import ./enrollment
import ./main { play }
import ./state { Stage }

with scenarios, test_tabs

const spellings = ["Sam", "Sam", "sam", "Sam ", "SAM", "Sam"]

// The first three are a team, and the rest are waiting.
fn class_of_sams() -> Class {
  var class = waiting_class([])
  for i, spelling in spellings {
    student = joined("sam{i}", shown_as: spelling)
    _ = student.send(Server.enrollment.join(class.roster().code))
    class.students["sam{i}"] = student
    if i == 2 { class.deal() }
  }

  class
}

// The screen has a button as "[label]", or as "[label: text]" if its text isn't in its label.
fn button_labels(tab: BrowserTab) -> List<Text> {
  tab.screen().split('[').list()[1..].map(rest => Text(rest.cut(']').0.cut(':').0))
}

// Checks everything on the screen that can be pressed or picked, and every row of a list.
fn expect_no_two_alike(tab: BrowserTab, least: Int) {
  lists = ["[role=option]", ".waiting li", ".team-card .name", ".circles li"]
  var checked = 0
  for labels in lists.map(selector => tab.texts(css(selector))) + [button_labels(tab)] {
    sams = labels.map(label => unicode.name_key(label)).filter(label => label.contains("sam"))
    expect Set.of(sams).size == sams.size
    checked += sams.size
  }

  expect checked >= least
}

test "the instructor can tell each student from the others" {
  play(() => {
    class = class_of_sams()
    if each(false, true) { class.start() }
    tab = class.teams_tab()
    expect_no_two_alike(tab, least: 9)
    tab.click("Change station A of team 1")
    expect_no_two_alike(tab, least: 4)
  })
}

test "a team can tell whom it's asking for its one redo" {
  play(() => {
    class = class_of_sams()
    class.start()
    class.send_distances([("sam0", 50), ("sam1", 50), ("sam2", 50)])
    expect_no_two_alike(class.worksheet("sam0"), least: 6)
  })
}

// Ann, Bo and two students called Cy are waiting.
fn class_with_two_cys() -> Class {
  class = waiting_class(["Ann", "Bo"])
  for mailbox in ["cy.lee", "cy.roy"] {
    _ = joined(mailbox, shown_as: "Cy").send(Server.enrollment.join(class.roster().code))
  }

  class
}

test "only a student who has a namesake is removed by their address" {
  play(() => {
    class = class_with_two_cys()
    tab = class.teams_tab()
    for name in ["Ann", "Bo", "Cy (cy.lee@example.com)", "Cy (cy.roy@example.com)"] {
      expect tab.attribute(css(".waiting li", text: name), "title") == name
      tab.click("Remove {name}")
      expect tab.texts(css("dialog h2")) == ["Remove {name} from this exercise?"]
      tab.click("Cancel")
    }
  })
}

// Looks in the text, and in each attribute that's shown or read out.
fn shows(tab: BrowserTab, words: Str) -> Bool {
  attributes = ["title", "aria-label", "aria-description", "alt", "placeholder", "value"]
  tab.screen().contains(words)
    or tab.title().contains(words)
    or tab.count(css(attributes.map(name => "[{name}*='{words}']").join(", "))) > 0
}

// Student number i has the address si@example.com.
fn expect_only_namesakes_addresses(tab: BrowserTab, names: [Str]) {
  for i, name in names {
    if names.count(other => other == name) == 1 { expect not shows(tab, "s{i}@") }
  }
}

test "at any stage, and whatever is open, the Teams tab has only the addresses of namesakes" {
  set_time_limit(5m)
  stage = each(Stage.all)
  var rng = random.new(u64(10 * Int(stage) + each(0..3)))
  pool = ["Ann", "Bo", "Cy", "Di", "Ed", "Flo", "Gus", "Hal"]
  names = List.filled_by(6, _ => pool[rng.below(pool.size)])
  play(() => {
    // The first three are a team, and the rest are waiting.
    class = waiting_class([])
    for i, name in names {
      _ = joined("s{i}", shown_as: name).send(Server.enrollment.join(class.roster().code))
      if i == 2 { class.deal() }
    }

    if stage != :preparing { class.start() }
    if stage == :closed { class.close() }
    tab = class.teams_tab()
    expect_only_namesakes_addresses(tab, names)

    // There's a button for each of three waiting students and four stations.
    openers = button_labels(tab)
      .filter(label => label.starts_with("Remove ") or label.starts_with("Change "))
    expect openers.size == if stage == :closed { 0 } else { 7 }
    for label in openers {
      tab.click(label)
      expect tab.count(css("dialog")) == 1
      expect_only_namesakes_addresses(tab, names)
      tab.click("Cancel")
    }
  })
}
