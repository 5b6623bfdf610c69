// The grid, and what's drawn on it. The grid is always 500 units across, whatever its size in
// kilometers, so that markers and labels keep their size.
import ../../share/grid { Coordinate, GridSize, Km, Point }
import ../../share/setup { Setup, Station, letter }
import ./words { plain, position }

const side = 500.0
const axis_room = 58.0  // to the left of the grid, and below it
const margin = 22.0     // to the right of it, and above it
const whole_side = axis_room + side + margin
const marker_radius = 19.0  // to the corners of a station's triangle
const fingertip_pixels = 24.0

fn scaled(length: Km, size: GridSize) -> F64 { F64(length.units) * side / F64(10 * size) }
fn x_of(point: Point, size: GridSize) -> F64 { scaled(point.east, size) }
fn y_of(point: Point, size: GridSize) -> F64 { side - scaled(point.north, size) }

// The point under the pointer, for a handler on a GridMap or on a box that just fits one.
pub fn point_under(event: PointerEvent, size: GridSize) -> Point {
  across = (event.x / event.width * whole_side - axis_room) / side
  down = (event.y / event.height * whole_side - margin) / side
  point_at_share(across, 1.0 - down, size)
}

// How far the pointer is from a point on the screen, for the same handlers.
pub fn pixels_to(event: PointerEvent, point: Point, size: GridSize) -> F64 {
  across = (axis_room + x_of(point, size)) / whole_side * event.width - event.x
  down = (margin + y_of(point, size)) / whole_side * event.height - event.y
  across.hypot(down)
}

// How many pixels a finger may be from a marker's point. On a large screen, a marker is itself
// wider than a fingertip.
pub fn finger_reach(event: PointerEvent) -> F64 {
  max(fingertip_pixels, marker_radius / whole_side * event.width)
}

// The point that's this share of the way across the grid and up it, or else the nearest one on it.
pub fn point_at_share(across: F64, up: F64, size: GridSize) -> Point {
  Point { east: snapped(across, size), north: snapped(up, size) }
}

// On a large grid, a pixel is too coarse to pick out a tenth of a kilometer.
fn snapped(share: F64, size: GridSize) -> Coordinate {
  step = if size <= 100 { 1 } else { 10 }
  steps = 10 * size / step
  Km.units(step * (share * F64(steps)).round().to_int_clamped(0, steps))
}

pub view GridMap(size: GridSize, children: view(), ...svg) {
  <svg class="map" viewBox="{-axis_room} {-margin} {whole_side} {whole_side}" role="img" ...>
    <rect class="paper" width={side} height={side}/>
    for step in 0..=20 {
      offset = F64(step) * side / 20.0
      <line class="rule" class.major={step % 2 == 0} x1={offset} x2={offset} y2={side}/>
      <line class="rule" class.major={step % 2 == 0} y1={offset} y2={offset} x2={side}/>
      if step % 2 == 0 {
        label = plain(Km.units(size * step / 2))
        <text class="tick east" x={offset} y={side + 20.0}>{label}</text>
        <text class="tick north" x="-8" y={side - offset + 4.0}>{label}</text>
      }
    }
    <text class="axis" x={side / 2.0} y={side + 44.0}>"km east"</text>
    <text class="axis" transform="translate(-45 {side / 2.0}) rotate(-90)">"km north"</text>
    children()
  </svg>
}

pub view StationMarker(size: GridSize, station: Int, point: Point) {
  <g
    class="station-marker station-{station}"
    transform="translate({x_of(point, size)} {y_of(point, size)})"
  >
    <title>"Station {letter(station)}, {position(point)}"</title>
    <path d="M0 -18 L16 10 L-16 10 Z"/>
    <text y="6">{letter(station)}</text>
  </g>
}

// All of an exercise's stations. If a team has `used` only some, the rest are faint.
pub view Stations(setup: Setup, used: List<Station>? = none) {
  for station, point in setup.stations key station {
    <g class.unused={used is some(stations) and not stations.has(Station(station))}>
      <StationMarker size={setup.grid_size} station={station} point={point}/>
    </g>
  }
}

// Goes with a map, whose tooltips can't be reached by a keyboard or a finger.
pub view StationList(setup: Setup) {
  <ul class="station-list" aria-label="Where the stations are">
    for station, point in setup.stations key station {
      <li><StationChip station={station}/>{position(point)}</li>
    }
  </ul>
}

// The inner <svg> cuts the circle off at the edge of the grid.
pub view RangeCircle(setup: Setup, station: Station, radius: Km, is_replaced: Bool = false) {
  live center = setup.stations[station]

  <svg width={side} height={side}>
    <circle
      class="range station-{station}"
      class.replaced={is_replaced}
      cx={x_of(@center, setup.grid_size)}
      cy={y_of(@center, setup.grid_size)}
      r={scaled(radius, setup.grid_size)}
    />
  </svg>
}

// Where teams' own epicenters may be drawn. It's cut off in the same way.
pub view SpreadArea(size: GridSize, center: Point, spread: Km) {
  <svg width={side} height={side}>
    <circle
      class="spread"
      cx={x_of(center, size)}
      cy={y_of(center, size)}
      r={scaled(spread, size)}
    />
  </svg>
}

pub const star =
  "M0 -15 L4 -5 L14.3 -4.6 L6.3 2 L8.8 12.1 L0 6.5 L-8.8 12.1 L-6.3 2 L-14.3 -4.6 L-4 -5 Z"

pub view EpicenterMarker(size: GridSize, point: Point) {
  <g class="epicenter" transform="translate({x_of(point, size)} {y_of(point, size)})">
    <title>"Epicenter, {position(point)}"</title>
    <path d={star}/>
  </g>
}

// One of many teams' epicenters. It's smaller than the star, so that a lecture's fit on one map.
// It keeps its size as the map is enlarged by `scale`, so that two that overlap come apart.
pub view TeamMarker(size: GridSize, team: Int, point: Point, scale: F64) {
  <g class="team-marker" transform="translate({x_of(point, size)} {y_of(point, size)})">
    <title>"Team {team}'s epicenter, {position(point)}"</title>
    <g transform="scale({1.0 / scale})"><circle r="11"/><text y="4">"{team}"</text></g>
  </g>
}

// It's open in the middle, so that the circles and the star show through.
const crosshair =
  "M-11 0 a11 11 0 1 0 22 0 a11 11 0 1 0 -22 0 M0 -18 V-6 M0 6 V18 M-18 0 H-6 M6 0 H18"

// A team's location, or a point that one member is trying out.
pub view Pin(size: GridSize, point: Point, is_named: Bool) {
  <g
    class="pin"
    class.named={is_named}
    transform="translate({x_of(point, size)} {y_of(point, size)})"
  >
    <title>"Pin, {position(point)}"</title>
    <path class="halo" d={crosshair}/>
    <path d={crosshair}/>
  </g>
}

// A station's letter in its color, as on the map.
pub view StationChip(station: Int) {
  <span class="station-chip station-{station}">{letter(station)}</span>
}
