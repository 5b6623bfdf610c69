// Each team's circles beside its true epicenter, for the instructor to go through with the class.
import extra/zoomable { Zoom, Zoomable }
import ../../share/setup { Plan }
import ../../src/marks { MarkedTeam, Markbook }
import ./board_map { BoardMap }
import ./map { GridMap, StationList, Stations, TeamMarker }
import ./mark_rows { team_mark }
import ./station_card { RuleText }
import ./words { MarkBadge, plain, position, scale }

pub view MapsPanel(book: Markbook) {
  <dl class="givens plan-summary">
    match book.plan.earthquakes {
      :one_for_all => {
        <dt>"Epicenter"</dt>
        <dd>{position(book.plan.epicenter)}</dd>
      }
      :per_team(spread) => {
        <dt>"Epicenters"</dt>
        <dd>"One for each team, within {plain(spread)} km of {position(book.plan.epicenter)}"</dd>
      }
    }
    <dt>"Rule"</dt>
    <dd><RuleText rule={book.plan.setup.rule}/></dd>
    <dt>"A distance"</dt>
    <dd>{scale(book.plan.setup.distance_tolerance)}</dd>
    <dt>"A location"</dt>
    <dd>{scale(book.plan.setup.location_tolerance)}</dd>
  </dl>
  <StationList setup={book.plan.setup}/>
  if book.plan.earthquakes != :one_for_all and book.teams.any(team => team.epicenter is not none) {
    <AllEpicenters book={book}/>
  }
  if book.teams.is_empty() { <p class="empty">"Each team's map will be here."</p> }
  <ul class="card-grid">
    for team in book.teams { <TeamMap plan={book.plan} team={team}/> }
  </ul>
}

view AllEpicenters(book: Markbook) {
  live size = book.plan.setup.grid_size
  var zoom = Zoom.new()

  <figure class="map-pane all-epicenters">
    <Zoomable class="roomy-zoom" label="Every team's epicenter" zoom={edit @zoom}>
      <GridMap size={@size} aria-label="Every team's epicenter">
        <Stations setup={book.plan.setup}/>
        for team in book.teams {
          if team.epicenter is some(point) {
            <TeamMarker size={@size} team={team.number} point={point} scale={@zoom.scale}/>
          }
        }
      </GridMap>
    </Zoomable>
    <figcaption>
      "Every team's epicenter, by its number. Each one's position is under its own map."
    </figcaption>
  </figure>
}

view TeamMap(plan: Plan, team: MarkedTeam) {
  <li class="card stack team-map">
    <div class="row">
      <h3>"Team {team.number}"</h3><MarkBadge mark={team_mark(team)} class="end"/>
    </div>
    <BoardMap
      setup={plan.setup}
      board={team.board}
      epicenter={team.epicenter}
      aria-label="Team {team.number}'s circles"
    />
    if plan.earthquakes != :one_for_all and team.epicenter is some(point) {
      <p>"Epicenter at {position(point)}."</p>
    }
    <p>
      if team.location?.point is some(point) and team.location?.error is some(error) {
        "Named {position(point)}, {plain(error)} km off."
      } else {
        "No location named."
      }
    </p>
    <small class="muted">{team.members.map(member => member.student.name).join(", ")}</small>
  </li>
}
