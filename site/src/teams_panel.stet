// The join code, the students who are waiting, and how far each team has got.
import browser
import icons { Icon }
import widgets/dialog
import widgets/toasts
import ../../share/setup { least_stations, letter }
import ../../src/roster { ListedTeam, Place, Progress, Roster }
import ../../src/seating
import ./map { StationChip }
import ./owner_dialog { OwnerDialog }
import ./words { missing_members, name_in }

pub view TeamsPanel(id: Text, roster: Roster) {
  if roster.stage != :closed {
    <div class="lobby">
      <JoinCode code={roster.code}/>
      <Waiting id={id} roster={roster}/>
    </div>
  }
  <div class="row">
    <h2>{roster.teams.size.with_noun("team", "teams")}</h2>
    if roster.stage == :preparing and not roster.teams.is_empty() {
      <button
        class="ghost small end"
        on.click={
          if await dialog.confirm("Send everyone back to wait?", accept: "Clear") {
            await Server.seating.clear(id)
          }
        }
      >
        "Clear teams"
      </button>
    }
  </div>
  if roster.teams.is_empty() {
    <p class="empty">
      "Once the class has joined, deal them into teams. You can then move anyone."
    </p>
  }
  <ul class="card-grid">
    for team in roster.teams { <TeamCard id={id} roster={roster} team={team}/> }
  </ul>
}

view JoinCode(code: Text) {
  action copy_link() {
    skip if running

    if await Clipboard.write("{browser.window.location.origin}/?code={code}") {
      toasts.show("The link is copied.", kind: :success)
    } else {
      toasts.show("This browser wouldn't copy it, so give out the code.", kind: :error)
    }
  }

  <section class="card stack">
    <h2>"Students join with"</h2>
    <p class="join-code">{code}</p>
    <div><button on.click={copy_link()}><Icon name={icons.link}/>"Copy a link"</button></div>
  </section>
}

view Waiting(id: Text, roster: Roster) {
  <section class="card stack">
    <h2>"{roster.waiting.size} waiting for a station"</h2>
    if roster.waiting.is_empty() { <p class="muted">"Students appear here as they join."</p> }
    <ul class="waiting" tabindex="-1">
      for student in roster.waiting {
        name = name_in(roster, student)
        <li title={name}>
          <span>{name}</span>
          <button
            class="ghost icon small"
            aria-label="Remove {name}"
            on.click={
              question = "Remove {name} from this exercise?"
              if await dialog.confirm(question, accept: "Remove", is_destructive: true) {
                await Server.seating.remove(id, student.id)
              }
            }
          >
            <Icon name={icons.x}/>
          </button>
        </li>
      }
    </ul>
    if roster.waiting.size >= least_stations {
      // allow(unchecked-edit): the size is only a suggestion, and dealing replaces nothing.
      <form class="row deal" on.submit={await Server.seating.deal(id, form)}>
        <select name="size" aria-label="Team size" value="{min(4, roster.station_count)}">
          for size in least_stations..=roster.station_count {
            <option value="{size}">"About {size} each"</option>
          }
        </select>
        <button><Icon name={icons.shuffle}/>"Deal into teams"</button>
      </form>
    } else if not roster.waiting.is_empty() and not roster.teams.is_empty() {
      <p class="muted">
        "A new team takes three. Until then, give them a free station or an absent student's."
      </p>
    }
  </section>
}

view TeamCard(id: Text, roster: Roster, team: ListedTeam) {
  live can_change = roster.stage != :closed and team.progress == :calculating
  live members = team.places.count(place => place.owner is not none)

  <li class="card stack team-card">
    <div class="row">
      <h3>"Team {team.number}"</h3>
      if roster.stage != :preparing { <ProgressBadge team={team} members={@members}/> }
    </div>
    <ul class="places">
      for place in team.places if @can_change or place.owner is not none key place.station {
        <PlaceRow id={id} roster={roster} team={team} place={place} can_change={@can_change}/>
      }
    </ul>
    if @can_change and missing_members(@members) is some(missing) {
      <p class="alert warning">"This team needs {missing}."</p>
    }
  </li>
}

view ProgressBadge(team: ListedTeam, members: Int) {
  match team.progress {
    :calculating => <span class="badge end">
      "{team.places.count(place => place.is_in)} of {members} in"
    </span>
    :comparing => <span class="badge end hue-1">"Comparing circles"</span>
    :redoing => <span class="badge end warning">"Redo asked for"</span>
    :located => <span class="badge end success">"Location named"</span>
  }
}

view PlaceRow(id: Text, roster: Roster, team: ListedTeam, place: Place, can_change: Bool) {
  var is_choosing = false

  <li>
    <StationChip station={place.station}/>
    if place.owner is some(owner) {
      <span class="name">{name_in(roster, owner)}</span>
    } else {
      <span class="name muted">"Free"</span>
    }
    if place.is_in {
      <span class="status success">"Sent"</span>
    } else if can_change {
      <button
        class="ghost small"
        aria-label="Change station {letter(place.station)} of team {place.team}"
        on.click={@is_choosing = true}
      >
        if place.owner is none { "Fill" } else { "Change" }
      </button>
    }
    if @is_choosing {
      <OwnerDialog
        id={id}
        roster={roster}
        team={team}
        place={place}
        on.close={@is_choosing = false}
      />
    }
  </li>
}
