// A finger on the plan's map either drags a marker or scrolls the page.
import test_tabs { BrowserTab, css }
import server/scenarios
import ../share/grid { Km, Point, at }
import ../share/setup { sample_plan }
import ./classroom { waiting_class }
import ./main { play }

with scenarios, test_tabs

const marker_names = ["Epicenter", "Station A", "Station B", "Station C", "Station D"]

fn sample_positions() -> List<Point> { [sample_plan().epicenter] + sample_plan().setup.stations }

fn positions(tab: BrowserTab) -> List<Point> {
  marker_names.map(name => {
    [some(east), some(north)] = ["east", "north"].map(way => Km.read(tab.value("{name}, km {way}")))
      else panic("every marker has a position")
    at(east, north)
  })
}

// On the map, a kilometer is 2.5 units, and north is up.
fn x_of(point: Point) -> F64 { 2.5 * F64(point.east) }
fn y_of(point: Point) -> F64 { 500.0 - 2.5 * F64(point.north) }

fn put_finger(tab: BrowserTab, point: Point, finger: Int = 1) {
  tab.finger_down(css(".map"), x_of(point), y_of(point), finger: finger)
}

fn slide_finger(tab: BrowserTab, point: Point, finger: Int = 1) {
  tab.finger_move(css(".map"), x_of(point), y_of(point), finger: finger)
}

fn map_top(tab: BrowserTab) -> F64 { tab.bounding_box(css(".map")).y }

// The whole map is in view, and there's more of the page both above and below it.
fn edit_on_phone() -> BrowserTab {
  class = waiting_class([])
  tab = class.ines.open_tab("/teach/{class.id}/edit")
  tab.resize(390, 700)
  tab.scroll_by(css("h1"), 0.0, map_top(tab) - 260.0)
  tab
}

test "a swipe from an empty corner of the map scrolls the page, and a tap there does nothing" {
  play(() => {
    tab = edit_on_phone()
    top = map_top(tab)
    put_finger(tab, at(192, 8))
    slide_finger(tab, at(186, 128))
    tab.finger_up()
    expect positions(tab) == sample_positions() and map_top(tab) < top - 50.0

    put_finger(tab, at(192, 8))
    tab.finger_up()
    expect positions(tab) == sample_positions()

    // This is just beside station D.
    scrolled_top = map_top(tab)
    put_finger(tab, at(155, 86))
    slide_finger(tab, at(170, 60))
    tab.finger_up()
    expect positions(tab) == sample_positions()[..4] + [at(170, 60)]
    expect map_top(tab) == scrolled_top
  })
}

test "a mouse takes hold of the nearest marker from anywhere on the map" {
  play(() => {
    tab = edit_on_phone()
    tab.point_at(css(".map"), x_of(at(192, 8)), y_of(at(192, 8)))
    tab.pointer_down()
    tab.point_at(css(".map"), x_of(at(186, 128)), y_of(at(186, 128)))
    tab.pointer_up()
    expect positions(tab) == sample_positions()[..4] + [at(186, 128)]
  })
}
