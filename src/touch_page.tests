// A finger on the plan's map either drags a marker or scrolls the page.
import random
import test_tabs { BrowserTab, css }
import server/scenarios
import ../share/grid { Km, Point, at }
import ../share/setup { sample_plan }
import ./classroom { waiting_class }
import ./forms { shown_position }
import ./main { play }
import ./map_scale { drag, units_per_km, x_of, y_of }

with scenarios, test_tabs

const marker_names = ["Epicenter", "Station A", "Station B", "Station C", "Station D"]

fn sample_positions() -> List<Point> { [sample_plan().epicenter] + sample_plan().setup.stations }

fn positions(tab: BrowserTab) -> List<Point> { marker_names.map(name => shown_position(tab, name)) }

fn put_finger(tab: BrowserTab, point: Point, finger: Int = 1) {
  tab.finger_down(css(".map"), x_of(point), y_of(point), finger: finger)
}

fn slide_finger(tab: BrowserTab, point: Point, finger: Int = 1) {
  tab.finger_move(css(".map"), x_of(point), y_of(point), finger: finger)
}

fn map_top(tab: BrowserTab) -> F64 { tab.bounding_box(css(".map")).y }

// The whole map is then in view, and there's more of the page both above and below it.
fn scroll_to_map(tab: BrowserTab) { tab.scroll_by(css(".map"), 0.0, map_top(tab) - 260.0) }

fn edit_on_phone(width: Int = 390) -> BrowserTab {
  class = waiting_class([])
  tab = class.edit_form()
  tab.resize(width, width + 310)
  scroll_to_map(tab)
  tab
}

test "a swipe from an empty corner of the map scrolls the page, and a tap there does nothing" {
  play(() => {
    tab = edit_on_phone()
    top = map_top(tab)
    put_finger(tab, at(192, 8))
    slide_finger(tab, at(186, 128))
    tab.finger_up()
    expect positions(tab) == sample_positions() and map_top(tab) < top - 50.0

    put_finger(tab, at(192, 8))
    tab.finger_up()
    expect positions(tab) == sample_positions()

    // This is just beside station D.
    scrolled_top = map_top(tab)
    put_finger(tab, at(155, 86))
    slide_finger(tab, at(170, 60))
    tab.finger_up()
    expect positions(tab) == sample_positions()[..4] + [at(170, 60)]
    expect map_top(tab) == scrolled_top
  })
}

test "a mouse takes hold of the nearest marker from anywhere on the map" {
  play(() => {
    tab = edit_on_phone()
    drag(tab, at(192, 8), at(186, 128))
    expect positions(tab) == sample_positions()[..4] + [at(186, 128)]
  })
}

test "a touch drags the nearest marker if that's within 24 px, and otherwise only scrolls" {
  set_time_limit(5m)
  width = each(320, 390, 600)
  var rng = random.new(u64(width))
  play(() => {
    tab = edit_on_phone(width: width)

    // A touch beside this station may be off the grid, among the axis's labels.
    tab.type("Station C, km east", "0")
    var expected = positions(tab)
    pixels_per_unit = tab.bounding_box(css(".map")).width / 580.0
    for _ in 0..25 {
      scroll_to_map(tab)
      top = map_top(tab)
      aim = expected[rng.below(expected.size)]
      x = (x_of(aim) + F64(rng.below(71) - 35) / pixels_per_unit).clamp(-55.0, 520.0)
      y = (y_of(aim) + F64(rng.below(71) - 35) / pixels_per_unit).clamp(-20.0, 555.0)
      gaps = expected.map(it => (x_of(it) - x).hypot(y_of(it) - y) * pixels_per_unit)
      nearest = gaps.find_where(gap => gaps.all(other => gap <= other)) else panic("one is nearest")

      // The browser rounds a finger's position, so this leaves out a touch that's too close to
      // call.
      if (gaps[nearest] - 24.0).abs() < 1.0 or gaps.count(gap => gap < gaps[nearest] + 2.0) > 1 {
        continue
      }

      // The finger goes straight up or down, as it would to scroll.
      to = at(
        Km(((x / units_per_km).round()).to_int_clamped(0, 200)),
        if y < 250.0 { 40 } else { 160 },
      )
      tab.finger_down(css(".map"), x, y)
      slide_finger(tab, to)
      tab.finger_up()
      if gaps[nearest] < 24.0 { expected[nearest] = to }
      expect positions(tab) == expected and (map_top(tab) == top) == (gaps[nearest] < 24.0)
    }
  })
}

test "a second finger that's away from every marker doesn't disturb a drag" {
  play(() => {
    tab = edit_on_phone()
    put_finger(tab, at(152, 89))
    put_finger(tab, at(10, 10), finger: 2)
    slide_finger(tab, at(10, 100), finger: 2)
    tab.finger_up(finger: 2)
    expect positions(tab) == sample_positions()

    slide_finger(tab, at(170, 60))
    tab.finger_up()
    expect positions(tab) == sample_positions()[..4] + [at(170, 60)]
  })
}

test "on a large screen, a touch on a station's far corner still drags it" {
  play(() => {
    tab = edit_on_phone(width: 890)

    // This is just inside the triangle, and over 24 px from station D's point.
    expect 15.5.hypot(9.5) * tab.bounding_box(css(".map")).width / 580.0 > 25.0
    tab.finger_down(css(".map"), x_of(at(152, 89)) + 15.5, y_of(at(152, 89)) + 9.5)
    slide_finger(tab, at(170, 60))
    tab.finger_up()
    expect positions(tab) == sample_positions()[..4] + [at(170, 60)]
  })
}
