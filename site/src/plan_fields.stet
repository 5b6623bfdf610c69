// The fields of an exercise's plan.
import editing { Draft }
import icons { Icon }
import ../../share/grid { GridSize, Km, Point }
import ../../share/setup { Earthquakes, Plan, Setup, least_stations, letter, most_stations }
import ../../share/waves { Rule }
import ./decimal_fields { CoordinateInput, SpeedInput, SpreadInput, ToleranceInput }
import ./layout { Field, Labeled }
import ./map { StationChip }
import ./scatter

const grid_sizes: List<GridSize> = [50, 100, 200, 500, 1_000]

// `size` is that of the grid that's chosen.
pub view PlanFields(edit plan: Draft<Plan>, size: GridSize) {
  <div class="stack">
    <Field label="Title" value={edit @plan.setup.title} required/>
    <label>
      "Briefing for students"
      <textarea value={edit @plan.setup.briefing} placeholder="Optional"></textarea>
    </label>
    <PositionFields plan={edit @plan} size={size}/>
    <EarthquakeFields earthquakes={edit @plan.earthquakes} size={size}/>
    <RuleFields rule={edit @plan.setup.rule}/>
    <ToleranceFields setup={edit @plan.setup}/>
  </div>
}

view PositionFields(edit plan: Draft<Plan>, size: GridSize) {
  live count = @plan.setup.stations.size

  fn scatter_all() {
    tolerance = @plan.setup.location_tolerance.value() else scatter.usual_tolerance
    layout = scatter.layout(@count, size, tolerance)
    @plan.epicenter.set(layout.epicenter)
    for i, point in layout.stations { @plan.setup.stations[i].set(point) }
  }

  <section class="card stack">
    <h2>"Earthquake and stations"</h2>
    <div class="row grid-choice">
      <label>
        "Grid"
        <select value={edit @plan.setup.grid_size}>
          for choice in grid_sizes { <option value="{choice}">"{choice} × {choice} km"</option> }
        </select>
      </label>
      <button type="button" class="end" on.click={scatter_all()}>
        <Icon name={icons.shuffle}/>"Scatter"
      </button>
    </div>
    <div class="positions">
      <span></span>
      <small>"km east"</small>
      <small>"km north"</small>
      <span class="row"><Icon name={icons.star} class="star"/>"Epicenter"</span>
      <PointFields name="Epicenter" point={edit @plan.epicenter}/>
      for i, _ in @plan.setup.stations key i {
        <span class="row"><StationChip station={i}/>"Station"</span>
        <PointFields name="Station {letter(i)}" point={edit @plan.setup.stations[i]}/>
      }
    </div>
    <div class="row">
      <button
        type="button"
        disabled={@count >= most_stations}
        on.click={
          point = scatter.station(@count, size)
          @plan.setup.stations.push(Draft.of(point))
        }
      >
        "Add a station"
      </button>
      <button
        type="button"
        disabled={@count <= least_stations}
        on.click={_ = @plan.setup.stations.pop()}
      >
        "Remove the last"
      </button>
    </div>
    <small class="muted">
      "A team has from three members to one for each station. With five or more, any class divides up."
    </small>
  </section>
}

view PointFields(name: Str, edit point: Draft<Point>) {
  <div>
    <CoordinateInput aria-label="{name}, km east" number={edit @point.east}/>
  </div>
  <div>
    <CoordinateInput aria-label="{name}, km north" number={edit @point.north}/>
  </div>
}

view EarthquakeFields(edit earthquakes: Draft<Earthquakes>, size: GridSize) {
  fn suggest_spread() {
    if @earthquakes.per_team.is_on() and @earthquakes.per_team.text().is_blank() {
      @earthquakes.per_team.set(Km.units(4 * size))  // two fifths of the side
    }
  }

  <section class="card stack">
    <h2>"For the class or for each team"</h2>
    <label>
      "Earthquakes"
      <select value={edit @earthquakes} on.change={suggest_spread()}>
        <option value="one_for_all">"One for the class"</option>
        <option value="per_team">"One for each team"</option>
      </select>
    </label>
    if @earthquakes.per_team.is_on() {
      <Labeled label="Spread (km)"><SpreadInput number={edit @earthquakes.per_team}/></Labeled>
      <small class="muted">
        "At the start, each team gets a random epicenter within this far of the star. A large class needs a wide spread."
      </small>
    }
  </section>
}

view RuleFields(edit rule: Draft<Rule>) {
  <section class="card stack">
    <h2>"From delay to distance"</h2>
    <label>
      "Students are given"
      <select value={edit @rule}>
        <option value="factor">"One factor to multiply by"</option>
        <option value="speeds">"The speeds of both waves"</option>
      </select>
    </label>
    if @rule.factor.is_on() {
      <Labeled label="Km for each second of delay">
        <SpeedInput number={edit @rule.factor}/>
      </Labeled>
    } else {
      <div class="pair">
        <Labeled label="P wave (km/s)">
          <SpeedInput placeholder="6" number={edit @rule.speeds.p}/>
        </Labeled>
        <Labeled label="S wave (km/s)">
          <SpeedInput placeholder="3.5" number={edit @rule.speeds.s}/>
        </Labeled>
      </div>
    }
  </section>
}

view ToleranceFields(edit setup: Draft<Setup>) {
  <section class="card stack">
    <h2>"Full marks within"</h2>
    <div class="pair">
      <Labeled label="A distance (km)">
        <ToleranceInput number={edit @setup.distance_tolerance}/>
      </Labeled>
      <Labeled label="A location (km)">
        <ToleranceInput number={edit @setup.location_tolerance}/>
      </Labeled>
    </div>
    <small class="muted">"An answer within twice that gets half marks."</small>
  </section>
}
