// Each team's circles beside the true epicenter, for the instructor to go through with the class.
import ../../share/setup { Plan }
import ../../src/marks { MarkedTeam, Markbook }
import ./board_map { BoardMap }
import ./map { StationList }
import ./station_card { RuleText }
import ./words { MarkBadge, plain, position, scale }

pub view MapsPanel(book: Markbook) {
  <dl class="givens plan-summary">
    <dt>"Epicenter"</dt>
    <dd>{position(book.plan.epicenter)}</dd>
    <dt>"Rule"</dt>
    <dd><RuleText rule={book.plan.setup.rule}/></dd>
    <dt>"A distance"</dt>
    <dd>{scale(book.plan.setup.distance_tolerance)}</dd>
    <dt>"A location"</dt>
    <dd>{scale(book.plan.setup.location_tolerance)}</dd>
  </dl>
  <StationList setup={book.plan.setup}/>
  if book.teams.is_empty() { <p class="empty">"Each team's map will be here."</p> }
  <ul class="card-grid">
    for team in book.teams { <TeamMap plan={book.plan} team={team}/> }
  </ul>
}

view TeamMap(plan: Plan, team: MarkedTeam) {
  <li class="card stack team-map">
    <div class="row">
      <h3>"Team {team.number}"</h3><MarkBadge mark={team.location?.mark else :missing} class="end"/>
    </div>
    <BoardMap
      setup={plan.setup}
      board={team.board}
      epicenter={team.epicenter}
      aria-label="Team {team.number}'s circles"
    />
    <p>
      if team.location?.point is some(point) and team.location?.error is some(error) {
        "Named {position(point)}, {plain(error)} km off."
      } else {
        "No location named."
      }
    </p>
    <small class="muted">{team.members.map(member => member.student.name).join(", ")}</small>
  </li>
}
