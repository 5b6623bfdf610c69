// A team's circles on the grid.
import ../../share/grid { Point }
import ../../share/setup { Setup }
import ../../src/board { Board }
import ./map { EpicenterMarker, GridMap, Pin, RangeCircle, Stations }

// `pin` is a point that the student is trying out, and hasn't named yet.
pub view BoardMap(
  setup: Setup,
  board: Board,
  pin: Point? = none,
  epicenter: Point? = none,
  ...GridMap,
) {
  live size = setup.grid_size

  <GridMap size={@size} ...>
    for circle in board.circles {
      if circle.replaced is some(earlier) {
        <RangeCircle setup={setup} station={circle.station} radius={earlier} is_replaced={true}/>
      }
      <RangeCircle setup={setup} station={circle.station} radius={circle.radius}/>
    }
    <Stations setup={setup} used={board.circles.map(circle => circle.station)}/>
    if board.location is some(location) {
      <Pin size={@size} point={location.point} is_named={true}/>
    }
    if pin is some(point) and pin != board.location?.point {
      <Pin size={@size} point={point} is_named={false}/>
    }
    if epicenter is some(point) { <EpicenterMarker size={@size} point={point}/> }
  </GridMap>
}
