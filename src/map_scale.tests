// Where things should be on a map. Any grid is drawn 500 units across, with north at the top, so on
// the sample's a kilometer is 2.5 units. These sums share nothing with the page's.
import test_tabs { BrowserTab, css }
import ../share/grid { Km, Point, at }
import ../share/setup { sample_plan }

pub const map_side = 500.0
pub const units_per_km = 2.5

// It starts from whole tenths, so that the answer is exact and prints as the page's does.
fn in_units(length: Km) -> F64 { F64(length.units) * units_per_km / 10.0 }

pub fn x_of(point: Point) -> F64 { in_units(point.east) }
pub fn y_of(point: Point) -> F64 { map_side - in_units(point.north) }

expect (x_of(at(55, 50)), y_of(at(55, 50))) == (137.5, 375.0)

pub fn move_mouse(tab: BrowserTab, point: Point) {
  tab.point_at(css(".map"), x_of(point), y_of(point))
}

pub fn drag(tab: BrowserTab, from: Point, to: Point) {
  move_mouse(tab, from)
  tab.pointer_down()
  move_mouse(tab, to)
  tab.pointer_up()
}

// For a station, a star, a pin or a team's number.
pub fn expect_marker(tab: BrowserTab, target: Str, point: Point) {
  expect tab.attribute(target, "transform") == "translate({x_of(point)} {y_of(point)})"
}

pub fn expect_circle(tab: BrowserTab, target: Str, center: Point, radius: Km) {
  expect ["cx", "cy", "r"].map(name => tab.attribute(target, name) else "")
    == [x_of(center), y_of(center), in_units(radius)].map(it => "{it}")
}

// For a circle around one of the sample's stations.
pub fn expect_range(tab: BrowserTab, target: Str, station: Int, radius: Km) {
  expect_circle(tab, target, sample_plan().setup.stations[station], radius)
}
