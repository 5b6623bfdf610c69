// The fields of an exercise, beside a map on which its stations and epicenter can be dragged.
import editing { Draft }
import icons { Icon }
import ../../share/grid { GridSize, Km, Point }
import ../../share/setup {
  Earthquakes, Plan, Setup, Tolerance, earns_marks, layout_problem, least_stations, letter,
  most_stations, placement_problem,
}
import ../../share/waves { Rule }
import ./decimal_fields { CoordinateInput, SpeedInput, SpreadInput, ToleranceInput }
import ./layout { Field, Labeled }
import ./map {
  EpicenterMarker, GridMap, SpreadArea, StationChip, StationMarker, finger_reach, pixels_to,
  point_under,
}
import ./scatter

const grid_sizes: List<GridSize> = [50, 100, 200, 500, 1_000]

// `last_epicenter` is the epicenter or star of an exercise that's being used again.
pub view PlanFields(edit plan: Draft<Plan>, last_epicenter: Point? = none) {
  <div class="beside-map">
    <div class="stack">
      <Field label="Title" value={edit @plan.setup.title} required/>
      <label>
        "Briefing for students"
        <textarea value={edit @plan.setup.briefing} placeholder="Optional"></textarea>
      </label>
      <PositionFields plan={edit @plan}/>
      <EarthquakeFields
        earthquakes={edit @plan.earthquakes}
        size={@plan.setup.grid_size.value() else 200}
      />
      <RuleFields rule={edit @plan.setup.rule}/>
      <ToleranceFields setup={edit @plan.setup}/>
    </div>
    <LayoutMap plan={edit @plan} last_epicenter={last_epicenter}/>
  </div>
}

view PositionFields(edit plan: Draft<Plan>) {
  live size: GridSize = @plan.setup.grid_size.value() else 200
  live count = @plan.setup.stations.size

  fn scatter_all() {
    tolerance = @plan.setup.location_tolerance.value() else scatter.usual_tolerance
    layout = scatter.layout(@count, @size, tolerance)
    @plan.epicenter.set(layout.epicenter)
    for i, point in layout.stations { @plan.setup.stations[i].set(point) }
  }

  <section class="card stack">
    <h2>"Earthquake and stations"</h2>
    <div class="row grid-choice">
      <label>
        "Grid"
        <select value={edit @plan.setup.grid_size}>
          for choice in grid_sizes { <option value="{choice}">"{choice} × {choice} km"</option> }
        </select>
      </label>
      <button type="button" class="end" on.click={scatter_all()}>
        <Icon name={icons.shuffle}/>"Scatter"
      </button>
    </div>
    <div class="positions">
      <span></span>
      <small>"km east"</small>
      <small>"km north"</small>
      <span class="row"><Icon name={icons.star} class="star"/>"Epicenter"</span>
      <PointFields name="Epicenter" point={edit @plan.epicenter}/>
      for i, _ in @plan.setup.stations key i {
        <span class="row"><StationChip station={i}/>"Station"</span>
        <PointFields name="Station {letter(i)}" point={edit @plan.setup.stations[i]}/>
      }
    </div>
    <div class="row">
      <button
        type="button"
        disabled={@count >= most_stations}
        on.click={
          point = scatter.station(@count, @size)
          @plan.setup.stations.push(Draft.of(point))
        }
      >
        "Add a station"
      </button>
      <button
        type="button"
        disabled={@count <= least_stations}
        on.click={_ = @plan.setup.stations.pop()}
      >
        "Remove the last"
      </button>
    </div>
    <small class="muted">
      "A team has from three members to one for each station. With five or more, any class divides up."
    </small>
  </section>
}

view PointFields(name: Str, edit point: Draft<Point>) {
  <div>
    <CoordinateInput aria-label="{name}, km east" number={edit @point.east}/>
  </div>
  <div>
    <CoordinateInput aria-label="{name}, km north" number={edit @point.north}/>
  </div>
}

view EarthquakeFields(edit earthquakes: Draft<Earthquakes>, size: GridSize) {
  fn suggest_spread() {
    if @earthquakes.per_team.is_on() and @earthquakes.per_team.text().is_blank() {
      @earthquakes.per_team.set(Km.units(4 * size))  // two fifths of the side
    }
  }

  <section class="card stack">
    <h2>"For the class or for each team"</h2>
    <label>
      "Earthquakes"
      <select value={edit @earthquakes} on.change={suggest_spread()}>
        <option value="one_for_all">"One for the class"</option>
        <option value="per_team">"One for each team"</option>
      </select>
    </label>
    if @earthquakes.per_team.is_on() {
      <Labeled label="Spread (km)"><SpreadInput number={edit @earthquakes.per_team}/></Labeled>
      <small class="muted">
        "At the start, each team gets a random epicenter within this far of the star. A large class needs a wide spread."
      </small>
    }
  </section>
}

view RuleFields(edit rule: Draft<Rule>) {
  <section class="card stack">
    <h2>"From delay to distance"</h2>
    <label>
      "Students are given"
      <select value={edit @rule}>
        <option value="factor">"One factor to multiply by"</option>
        <option value="speeds">"The speeds of both waves"</option>
      </select>
    </label>
    if @rule.factor.is_on() {
      <Labeled label="Km for each second of delay">
        <SpeedInput number={edit @rule.factor}/>
      </Labeled>
    } else {
      <div class="pair">
        <Labeled label="P wave (km/s)">
          <SpeedInput placeholder="6" number={edit @rule.speeds.p}/>
        </Labeled>
        <Labeled label="S wave (km/s)">
          <SpeedInput placeholder="3.5" number={edit @rule.speeds.s}/>
        </Labeled>
      </div>
    }
  </section>
}

view ToleranceFields(edit setup: Draft<Setup>) {
  <section class="card stack">
    <h2>"Full marks within"</h2>
    <div class="pair">
      <Labeled label="A distance (km)">
        <ToleranceInput number={edit @setup.distance_tolerance}/>
      </Labeled>
      <Labeled label="A location (km)">
        <ToleranceInput number={edit @setup.location_tolerance}/>
      </Labeled>
    </div>
    <small class="muted">"An answer within twice that gets half marks."</small>
  </section>
}

type Marker = epicenter | station(Int)

// A touch that takes hold of no marker is left to the browser, which scrolls the page.
view LayoutMap(edit plan: Draft<Plan>, last_epicenter: Point?) {
  live size: GridSize = @plan.setup.grid_size.value() else 200
  live stations = @plan.setup.stations.map(point => point.value())
  live epicenter = @plan.epicenter.value()
  live tolerance = @plan.setup.location_tolerance.value()
  live problem = problem_so_far(@size, @stations, @epicenter, @tolerance)
  var held = Map<Int, Marker>()  // by the id of the pointer that holds it

  fn take_hold(event: PointerEvent) {
    if pressed_marker(event, @size, @stations, @epicenter) is some(marker) {
      @held[event.id] = marker
    }
  }

  fn move_held(event: PointerEvent) {
    to = point_under(event, @size)
    match @held.get(event.id) {
      some(:epicenter) => @plan.epicenter.set(to)
      some(:station(i)) => @plan.setup.stations[i].set(to)
      none => {}
    }
  }

  <figure class="map-pane">
    <GridMap
      size={@size}
      class="draggable"
      aria-label="The stations and the epicenter"
      on.pointerdown={take_hold(event)}
      on.touchstart={if not @held.is_empty() { event.prevent_default() }}
      on.pointermove={move_held(event)}
      on.pointerup={_ = @held.swap_remove(event.id)}
      on.pointercancel={_ = @held.swap_remove(event.id)}
    >
      if @epicenter is some(point) and @plan.earthquakes.value() is some(:per_team(spread)) {
        <SpreadArea size={@size} center={point} spread={spread}/>
      }
      for i, station in @stations key i {
        if station is some(point) {
          <StationMarker size={@size} station={i} point={point}/>
        }
      }
      if @epicenter is some(point) { <EpicenterMarker size={@size} point={point}/> }
    </GridMap>
    if (last_epicenter, @epicenter, @tolerance) is (some(last), some(point), some(km))
        and earns_marks(last, point, km) {
      <p class="alert warning" role="status">
        "The epicenter is close to the last class's, so their answer could still earn marks."
      </p>
    }
    if @problem is some(problem) { <p class="alert warning" role="status">{problem}</p> }
    <figcaption>
      if @plan.earthquakes.per_team.is_on() {
        "Drag a station or the star. Each team's epicenter will be in the shaded area. Students never see that, or the star."
      } else {
        "Drag a station or the star. Students won't see the star until you close the exercise."
      }
    </figcaption>
  </figure>
}

// A point or the tolerance is none while a field is blank or half typed.
fn problem_so_far(
  size: GridSize,
  stations: [Point?],
  epicenter: Point?,
  tolerance: Tolerance?,
) -> Text? {
  if stations.has(none) { return none }
  placed = stations.filter_map(point => point)
  match tolerance {
    some(km) => layout_problem(size, placed, try epicenter, km)
    none => placement_problem(size, placed, try epicenter)
  }
}

// A mouse takes the nearest marker from anywhere. A finger or a pen may mean to scroll instead, so
// it has to be near.
fn pressed_marker(
  event: PointerEvent,
  size: GridSize,
  stations: [Point?],
  epicenter: Point?,
) -> Marker? {
  var markers: List<(Marker, Point)> = []
  if epicenter is some(point) { markers.push((:epicenter, point)) }
  for i, station in stations {
    if station is some(point) { markers.push((:station(i), point)) }
  }

  if event.touch or event.pen {
    (marker, point) = try markers.min_by(((_, it)) => pixels_to(event, it, size))
    return if pixels_to(event, point, size) <= finger_reach(event) { marker } else { none }
  }

  pressed = point_under(event, size)
  markers.min_by(((_, point)) => point.squared_distance(pressed))?.0
}
