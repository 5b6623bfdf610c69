// Where an instructor runs one exercise.
import router
import widgets/dialog
import widgets/tabs
import ../../src/exercises
import ../../src/marks
import ../../src/roster { Roster }
import ../../src/state { Stage }
import ./layout { Shell }
import ./maps_panel { MapsPanel }
import ./marks_panel { MarksPanel }
import ./teams_panel { TeamsPanel }
import ./words { StageBadge }

table Tab | label: Str {
  teams   | "Teams"
  marks   | "Marks"
  maps    | "Maps"
}

view TeachScreen(id: Text, edit tab: Tab = :teams) at "/teach/{id}" in Shell {
  live roster = await Server.roster.show(id)

  <title>{@roster.title}</title>
  <header>
    <hgroup>
      <h1>{@roster.title}</h1>
      <p class="row"><StageBadge stage={@roster.stage}/></p>
    </hgroup>
    if @roster.stage == :preparing { <PreparingButtons id={id} roster={@roster}/> }
    if @roster.stage != :preparing { <a class="button" href="/teach/{id}/copy">"Use again"</a> }
    if @roster.stage == :running { <CloseButton id={id} roster={@roster}/> }
  </header>
  <tabs.Tabs
    id="parts"
    aria-label="Parts of the exercise"
    items={Tab.all}
    selected={@tab}
    on.select={@tab = value}
  >
    view label(item) { {item.label} }
  </tabs.Tabs>
  <tabs.Panel id="parts" class="stack teach-panel">
    if @tab == :teams {
      <TeamsPanel id={id} roster={@roster}/>
    } else {
      <Answers id={id} tab={@tab} stage={@roster.stage}/>
    }
  </tabs.Panel>
}

// The epicenter is only fetched for these two tabs, so the first is safe to show to the class.
view Answers(id: Text, tab: Tab, stage: Stage) {
  live markbook = Server.marks.show(id)

  if stage != :closed {
    <p class="alert warning">
      "This gives the answers away, so keep it off the projector until you close the exercise."
    </p>
  }

  book = @markbook else return

  if stage == :preparing and book.plan.earthquakes != :one_for_all {
    <p class="alert">"The earthquakes aren't drawn yet. Each team gets its own when you start."</p>
  }
  if tab == :marks { <MarksPanel book={book}/> } else { <MapsPanel book={book}/> }
}

view PreparingButtons(id: Text, roster: Roster) {
  action start() {
    skip if running

    left_out = match roster.waiting.size {
      0 => ""
      1 => " One student has no station yet."
      else => " {roster.waiting.size} students have no station yet."
    }

    detail =
      "Each team member gets their delay, and the exercise can no longer be edited.{left_out}"
    if await dialog.confirm("Start {roster.title}?", detail: detail, accept: "Start") {
      await Server.exercises.start(id)
    }
  }

  action delete() {
    skip if running

    detail = "It goes from the list of every student who has joined."
    if await dialog.confirm(
      "Delete {roster.title}?",
      detail: detail,
      accept: "Delete it",
      is_destructive: true,
    ) {
      await Server.exercises.delete(id)
      router.push("/")
    }
  }

  <button class="ghost" on.click={delete()}>"Delete"</button>
  <a class="button" href="/teach/{id}/edit">"Edit"</a>
  <button class="primary" disabled={roster.teams.is_empty()} on.click={start()}>
    "Start exercise"
  </button>
}

view CloseButton(id: Text, roster: Roster) {
  action close() {
    skip if running

    unfinished = match roster.teams.count(team => team.progress != :located) {
      0 => ""
      1 => "1 team hasn't named a location. "
      count => "{count} teams haven't named a location. "
    }

    detail = "{unfinished}Students will see the epicenter and their marks, so it can't be reopened."
    if await dialog.confirm("Close {roster.title}?", detail: detail, accept: "Close it") {
      await Server.exercises.close(id)
    }
  }

  <button class="primary" on.click={close()}>"Close exercise"</button>
}
