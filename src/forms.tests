// How scenes fill in the page's forms, and read them back.
import test_tabs { BrowserTab, css, wait }
import ../share/grid { Km, Point, at }

// ## A student's distance
// To offer one is to get as far as the question, if the form takes it.

pub fn offer_distance(tab: BrowserTab, typed: Str) {
  tab.type("Distance to the earthquake", typed)
  tab.click("Send distance")
}

pub fn send_by_form(tab: BrowserTab, typed: Str) {
  offer_distance(tab, typed)
  tab.click("Send it")
}

pub fn offer_correction(tab: BrowserTab, typed: Str) {
  if not tab.is_visible("Send correction") { tab.click("Correct it") }
  tab.type("Your corrected distance", typed)
  tab.click("Send correction")
}

pub fn correct_by_form(tab: BrowserTab, typed: Str) {
  offer_correction(tab, typed)
  tab.click("Send it")
  wait(1s)  // A quicker press would be dropped, as half of a double click.
}

// ## A plan
// A marker is known by its fields' label, as in "Epicenter" or "Station D".

pub fn shown_position(tab: BrowserTab, marker: Str) -> Point {
  [some(east), some(north)] = ["east", "north"].map(way => Km.read(tab.value("{marker}, km {way}")))
    else panic("every marker has a position")
  at(east, north)
}

pub fn type_position(tab: BrowserTab, marker: Str, point: Point) {
  tab.type("{marker}, km east", "{point.east}")
  tab.type("{marker}, km north", "{point.north}")
}

pub fn warnings(tab: BrowserTab) -> List<Text> { tab.texts(css("form .alert")) }
