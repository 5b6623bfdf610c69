// Where an instructor chooses who has one of a team's stations.
import calls
import text_search
import widgets/combobox
import widgets/dialog
import ../../share/setup { letter }
import ../../src/roster { ListedTeam, Place, Roster, Student }
import ../../src/seating
import ./words { missing_members, name_in }

// `whereabouts` is where the student is now.
data Candidate { student: Student, whereabouts: Text }

pub view OwnerDialog(id: Text, roster: Roster, team: ListedTeam, place: Place, on.close) {
  live decision = calls.deciding_on(place)
  live heading = "Station {letter(place.station)} of team {place.team}"
  live matches = candidates(roster, place)
    .filter(it => text_search.contains(name_in(roster, it.student), @search))
  var search = ""

  action give_to(student_id: Text?) {
    skip if running

    await Server.seating.assign(id, @decision.seen, student_id)
    await on.close()
  }

  <dialog.Dialog aria-label={@heading} class="owner-dialog" on.close={on.close()}>
    <div class="stack">
      <h2>{@heading}</h2>
      <combobox.Combobox
        aria-label="Give it to"
        placeholder="Give it to…"
        mode={:always_open}
        text={@search}
        options={@matches}
        no_options="Nobody has that name."
        on.input={@search = value}
        on.pick={give_to(value.student.id)}
      >
        view row(candidate) {
          <span>{name_in(roster, candidate.student)}</span>
          <small class="muted end">{candidate.whereabouts}</small>
        }
      </combobox.Combobox>
      if roster.stage == :running
          and place.owner is not none
          and cost_of_freeing(team, place) is some(cost) {
        <p class="alert warning">"Think before leaving this station free. {cost}"</p>
      }
      <div class="row">
        if place.owner is some(owner) {
          <button on.click={give_to(none)}>"Take it from {name_in(roster, owner)}"</button>
        }
        <button class="end" on.click={on.close()}>"Cancel"</button>
      </div>
    </div>
  </dialog.Dialog>
}

// Students only trade before the start, since after it each would have seen two delays.
fn candidates(roster: Roster, place: Place) -> List<Candidate> {
  var found = roster.waiting.map(student => Candidate { student, whereabouts: "Waiting" })
  if roster.stage != :preparing { return found }
  for other in roster.teams.flat_map(team => team.places) {
    if other != place and other.owner is some(student) {
      found.push(Candidate {
        student,
        whereabouts: "Team {other.team}, station {letter(other.station)}",
      })
    }
  }

  found
}

fn cost_of_freeing(team: ListedTeam, place: Place) -> Text? {
  rest = team.places.filter(other => other != place and other.owner is not none)
  if rest.is_empty() {
    return "The team would have nobody left, so it would be removed."
  }

  if missing_members(rest.size) is some(missing) {
    return "The team would need {missing}, and would see no circles until it has three distances."
  }

  if not rest.all(other => other.is_in) { return none }
  "The team would see its circles at once, and nobody could join it after that."
}
