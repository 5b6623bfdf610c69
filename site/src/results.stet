// What a student sees once the exercise has closed: the true location, and their two marks.
import ../../share/setup { Setup }
import ../../src/board { Board }
import ../../src/marking { CalculationMark, LocationMark }
import ../../src/worksheet { Assignment, Outcome }
import ./board_map { BoardMap }
import ./circles_card { Radius }
import ./map { StationChip, StationList }
import ./words { MarkBadge, miss, plain, position, scale }

pub view Results(setup: Setup, own: Assignment?, outcome: Outcome) {
  live board = own?.board else Board { circles: [], redo: none, location: none }

  <div class="beside-map">
    <div class="stack">
      if outcome.calculation is some(result) {
        <CalculationCard
          setup={setup}
          result={result}
          was_redone={was_redone(@board, own)}
          was_corrected={own?.correction is not none}
        />
      } else {
        <p class="empty">
          "You had no station in this exercise, so you have no marks."
          if outcome.epicenter is none {
            " Each team had its own earthquake, so there's no epicenter to show you."
          }
        </p>
      }
      if outcome.location is some(result) { <LocationCard setup={setup} result={result}/> }
      if not @board.circles.is_empty() { <Circles board={@board}/> }
    </div>
    <figure class="map-pane">
      <BoardMap
        setup={setup}
        board={@board}
        epicenter={outcome.epicenter}
        aria-label={
          if outcome.epicenter is none {
            "The stations"
          } else {
            "The true epicenter, and your team's circles"
          }
        }
      />
      <StationList setup={setup}/>
      if outcome.epicenter is some(point) {
        <figcaption>"The star is the true epicenter, at {position(point)}."</figcaption>
      }
    </figure>
  </div>
}

fn was_redone(board: Board, own: Assignment?) -> Bool {
  board.redo is some(redo) and redo.is_sent and redo.station == own?.station
}

view CalculationCard(setup: Setup, result: CalculationMark, was_redone: Bool, was_corrected: Bool) {
  <section class="card stack own-mark">
    <div class="row"><h2>"Your calculation"</h2><MarkBadge mark={result.mark} class="end"/></div>
    <dl class="givens">
      <dt>"Your delay"</dt>
      <dd>"{result.delay} s"</dd>
      <dt>"The rule gives"</dt>
      <dd>"{plain(result.correct)} km"</dd>
      if result.first is some(first) and result.error is some(error) {
        <dt>"You sent"</dt>
        <dd>"{plain(first)} km, {miss(error)}"</dd>
      }
    </dl>
    <small class="muted">
      {scale(setup.distance_tolerance)}
      if was_redone {
        " Your redo went on the team's map, but it's your first distance that's marked."
      } else if was_corrected {
        " Your correction went on the team's map, but it's your first distance that's marked."
      }
    </small>
  </section>
}

view LocationCard(setup: Setup, result: LocationMark) {
  <section class="card stack team-mark">
    <div class="row">
      <h2>"Your team's location"</h2><MarkBadge mark={result.mark} class="end"/>
    </div>
    if result.point is some(point) and result.error is some(error) {
      <dl class="givens">
        <dt>"Your team named"</dt>
        <dd>{position(point)}</dd>
        <dt>"From the epicenter"</dt>
        <dd>"{plain(error)} km"</dd>
      </dl>
    } else {
      <p>"Your team didn't name a location before the exercise closed."</p>
    }
    <small class="muted">{scale(setup.location_tolerance)}</small>
  </section>
}

view Circles(board: Board) {
  <section class="card stack">
    <h2>"Your team's circles"</h2>
    <ul class="places">
      for circle in board.circles {
        <li>
          <StationChip station={circle.station}/>
          <span class="name">{circle.owner}</span>
          <Radius circle={circle}/>
        </li>
      }
    </ul>
  </section>
}
