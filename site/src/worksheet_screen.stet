// Where a student works on one exercise.
import ../../share/corrections { standing }
import ../../src/worksheet { Assignment, Worksheet }
import ./comparing { Comparing }
import ./layout { Shell }
import ./map { GridMap, RangeCircle, StationList, Stations }
import ./members_card { MembersCard }
import ./results { Results }
import ./station_card { FirstDistanceForm, SentDistance, StationCard }
import ./words { StageBadge }

view WorksheetScreen(id: Text) at "/exercises/{id}" in Shell {
  live sheet = await Server.worksheet.show(id)

  <title>{@sheet.setup.title}</title>
  <header>
    <hgroup>
      <h1>{@sheet.setup.title}</h1>
      <p class="row"><StageBadge stage={@sheet.stage}/>"Set by {@sheet.instructor}"</p>
    </hgroup>
  </header>
  if not @sheet.setup.briefing.is_blank() { <p class="briefing">{@sheet.setup.briefing}</p> }
  if @sheet.has_own_earthquakes {
    <p class="alert own-earthquakes">
      "Each team has its own earthquake, so another team's distances and location won't fit yours."
    </p>
  }
  if @sheet.outcome is some(outcome) {
    <Results setup={@sheet.setup} own={@sheet.assignment} outcome={outcome}/>
  } else if @sheet.assignment is some(own) and own.board is some(board) {
    <Comparing id={id} setup={@sheet.setup} own={own} board={board}/>
  } else {
    <Calculating id={id} sheet={@sheet}/>
  }
}

// Everything up to the moment that the team sees its circles.
view Calculating(id: Text, sheet: Worksheet) {
  live setup = sheet.setup

  <div class="beside-map">
    <div class="stack">
      if sheet.assignment is some(own) {
        <OwnStation id={id} sheet={sheet} own={own} key={own.station}/>
        <MembersCard own={own} has_started={sheet.stage != :preparing}/>
      } else {
        <p class="empty">
          "You've joined. {sheet.instructor} will put you in a team, and this page will show it."
        </p>
      }
    </div>
    <figure class="map-pane">
      <GridMap size={@setup.grid_size} aria-label="The stations">
        if sheet.assignment is some(own) and standing(own.first, own.correction) is some(radius) {
          <RangeCircle setup={@setup} station={own.station} radius={radius}/>
        }
        <Stations setup={@setup} used={sheet.assignment?.members.map(it => it.station)}/>
      </GridMap>
      <StationList setup={@setup}/>
      <figcaption>
        "Your teammates' circles appear once everyone has sent a distance, and there are at least three."
      </figcaption>
    </figure>
  </div>
}

view OwnStation(id: Text, sheet: Worksheet, own: Assignment) {
  if own.delay is some(delay) {
    <StationCard setup={sheet.setup} station={own.station} delay={delay}>
      if own.first is some(first) {
        <SentDistance id={id} station={own.station} first={first} correction={own.correction}/>
      } else {
        <FirstDistanceForm
          id={id}
          station={own.station}
          delay={delay}
          tolerance={sheet.setup.distance_tolerance}
        />
      }
    </StationCard>
  } else {
    <p class="empty">
      "You'll get your station's delay when {sheet.instructor} starts the exercise."
    </p>
  }
}
