// A plan's map, on which its stations and its star can be dragged.
import ../../share/grid { Point }
import ../../share/setup { Spread }
import ./map {
  EpicenterMarker, GridMap, SpreadArea, StationMarker, finger_reach, pixels_to, point_under,
}
import ./sketch { Sketch }

pub type Marker = epicenter | station(Int)
pub data Move { marker: Marker, to: Point }

// A touch that takes hold of no marker is left to the browser, which scrolls the page.
pub view LayoutMap(sketch: Sketch, spread: Spread?, on.move: Move) {
  var held = Map<Int, Marker>()  // by the id of the pointer that holds it

  fn take_hold(event: PointerEvent) {
    if pressed_marker(event, sketch) is some(marker) { @held[event.id] = marker }
  }

  fn move_held(event: PointerEvent) {
    marker = @held.get(event.id) else return
    on.move(Move { marker, to: point_under(event, sketch.size) })
  }

  <GridMap
    size={sketch.size}
    class="draggable"
    aria-label="The stations and the epicenter"
    on.pointerdown={take_hold(event)}
    on.touchstart={if not @held.is_empty() { event.prevent_default() }}
    on.pointermove={move_held(event)}
    on.pointerup={_ = @held.swap_remove(event.id)}
    on.pointercancel={_ = @held.swap_remove(event.id)}
  >
    if sketch.epicenter is some(point) and spread is some(km) {
      <SpreadArea size={sketch.size} center={point} spread={km}/>
    }
    for i, station in sketch.stations key i {
      if station is some(point) {
        <StationMarker size={sketch.size} station={i} point={point}/>
      }
    }
    if sketch.epicenter is some(point) { <EpicenterMarker size={sketch.size} point={point}/> }
  </GridMap>
}

// A mouse takes the nearest marker from anywhere. A finger or a pen may mean to scroll instead, so
// it has to be near.
fn pressed_marker(event: PointerEvent, sketch: Sketch) -> Marker? {
  var markers: List<(Marker, Point)> = []
  if sketch.epicenter is some(point) { markers.push((:epicenter, point)) }
  for i, station in sketch.stations {
    if station is some(point) { markers.push((:station(i), point)) }
  }

  if event.touch or event.pen {
    (marker, point) = try markers.min_by(((_, it)) => pixels_to(event, it, sketch.size))
    return if pixels_to(event, point, sketch.size) <= finger_reach(event) { marker } else { none }
  }

  pressed = point_under(event, sketch.size)
  markers.min_by(((_, point)) => point.squared_distance(pressed))?.0
}
