// Once a team has all of its distances, and at least three, it compares them and names a location.
import calls
import editing { Draft }
import extra/zoomable { Zoomable }
import ../../share/grid { Point }
import ../../share/setup { Setup }
import ../../src/board { Board, Location }
import ../../src/worksheet { Assignment }
import ./board_map { BoardMap }
import ./circles_card { CirclesCard }
import ./decimal_fields { CoordinateInput }
import ./layout { Labeled }
import ./map { StationList, point_under }
import ./station_card { MarkedOn, RedoForm, StationCard }
import ./words { position }

pub view Comparing(id: Text, setup: Setup, own: Assignment, board: Board) {
  var draft = Draft<Point>.blank()
  live pin = @draft.value()
  live decision = calls.deciding_on(board.location?.point)
  live awaited_by = if board.redo is some(redo)
      and redo.station == own.station
      and not redo.is_sent {
    some(redo.asked_by)
  } else {
    none
  }

  if @awaited_by is some(name) {
    <p class="alert warning redo-alert" role="status">
      "{name} has asked you to redo your distance."
    </p>
  }
  <div class="beside-map">
    <div class="stack">
      if @awaited_by is not none {
        <OwnStation id={id} setup={setup} own={own} is_redoing={true}/>
      }
      <CirclesCard
        id={id}
        setup={setup}
        own={own}
        board={board}
        pin={if @pin is none { board.location?.point } else { @pin }}
      />
      <form
        class="card"
        edits={edit @draft}
        key={id}
        on.submit={
          await Server.worksheet.name_location(id, @decision.seen, form)
          form.reset()
        }
      >
        <LocationFields location={board.location} point={edit @draft}/>
      </form>
      if @awaited_by is none {
        <OwnStation id={id} setup={setup} own={own} is_redoing={false}/>
      }
    </div>
    <figure class="map-pane leads">
      <Zoomable class="roomy-zoom" label="Your team's circles">
        // From the keyboard, the pin is placed with the location's two fields.
        <div
          class="pickable"
          role="presentation"
          on.click={@draft.set(point_under(event, setup.grid_size))}
        >
          <BoardMap setup={setup} board={board} pin={@pin} aria-label="Your team's circles"/>
        </div>
      </Zoomable>
      <StationList setup={setup}/>
      <figcaption>
        "Click where the circles cross to try a pin there. Only you see it until you name it."
      </figcaption>
    </figure>
  </div>
}

view OwnStation(id: Text, setup: Setup, own: Assignment, is_redoing: Bool) {
  delay = own.delay else return
  first = own.first else return

  <StationCard setup={setup} station={own.station} delay={delay}>
    if is_redoing { <RedoForm id={id} station={own.station}/> }
    <MarkedOn first={first}/>
  </StationCard>
}

view LocationFields(location: Location?, edit point: Draft<Point>) {
  <h2>"Where was the earthquake?"</h2>
  if location is some(named) {
    <p class="alert success" role="status">"{named.named_by} named {position(named.point)}."</p>
  }
  <div class="pair">
    <Labeled label="Km east">
      <CoordinateInput autocomplete="off" number={edit @point.east}/>
    </Labeled>
    <Labeled label="Km north">
      <CoordinateInput autocomplete="off" number={edit @point.north}/>
    </Labeled>
  </div>
  <button class.primary={location is none}>
    if location is none { "Name this location" } else { "Move it here" }
  </button>
  <small class="muted">
    "This is the whole team's answer. Any of you can move it until the exercise closes."
  </small>
}
