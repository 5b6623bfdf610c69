// All that's in a plan's form: its fields, beside its map and any warnings, and then its buttons.
import editing { Draft }
import ../../share/setup { Plan }
import ./layout_map { LayoutMap, Move }
import ./plan_fields { PlanFields }
import ./sketch { Sketch }

// `save` is the label of the button that sends the form. `children` is for a warning of the form's
// own.
pub view PlanEditor(edit plan: Draft<Plan>, save: Str, on.cancel, children: view()) {
  live sketch = Sketch.of(@plan)
  live problem = @sketch.problem()

  fn move_marker(move: Move) {
    match move.marker {
      :epicenter => @plan.epicenter.set(move.to)
      :station(i) => @plan.setup.stations[i].set(move.to)
    }
  }

  <div class="beside-map">
    <PlanFields plan={edit @plan} size={@sketch.size}/>
    <figure class="map-pane">
      <LayoutMap
        sketch={@sketch}
        spread={if @plan.earthquakes.value() is some(:per_team(km)) { km } else { none }}
        on.move={move_marker(value)}
      />
      children()
      if @problem is some(problem) { <p class="alert warning" role="status">{problem}</p> }
      <figcaption>
        if @plan.earthquakes.per_team.is_on() {
          "Drag a station or the star. Each team's epicenter will be in the shaded area. Students never see that, or the star."
        } else {
          "Drag a station or the star. Students won't see the star until you close the exercise."
        }
      </figcaption>
    </figure>
  </div>
  <footer>
    <button class="primary">{save}</button>
    <button
      type="button"
      on.click={
        form.reset()
        on.cancel()
      }
    >
      "Cancel"
    </button>
  </footer>
}
