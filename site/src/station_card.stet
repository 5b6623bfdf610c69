// A student's own station: its delay, the rule, and the field for their distance.
import editing { Draft }
import widgets/dialog
import ../../share/grid { Km }
import ../../share/setup { Setup, Station, letter }
import ../../share/waves { Rule, Seconds }
import ../../src/team { Distance }
import ../../src/worksheet
import ./decimal_fields { DistanceInput }
import ./map { StationChip }
import ./seismogram { Seismogram }
import ./words { plain, position }

// `children` is what the student has sent, or the form for sending it.
pub view StationCard(setup: Setup, station: Station, delay: Seconds, children: view()) {
  <section class="card stack station-card station-{station}">
    <div class="row">
      <StationChip station={station}/>
      <h2>"Your station"</h2>
      <small class="muted end">{position(setup.stations[station])}</small>
    </div>
    <Seismogram delay={delay}/>
    <dl class="givens">
      <dt>"S − P delay"</dt>
      <dd class="figure">"{delay} s"</dd>
      <dt>"Rule"</dt>
      <dd><RuleText rule={setup.rule}/></dd>
    </dl>
    children()
  </section>
}

pub view RuleText(rule: Rule) {
  match rule {
    :factor(factor) => "distance = delay × {plain(factor)} km/s"
    :speeds(speeds) => {
      "distance = delay × Vp × Vs ÷ (Vp − Vs)"
      <small>"Vp = {plain(speeds.p)} km/s, Vs = {plain(speeds.s)} km/s"</small>
    }
  }
}

pub view FirstDistanceForm(id: Text, station: Station, delay: Seconds, tolerance: Km) {
  var draft = Draft<Distance>.blank()

  action send(distance: Distance) {
    skip if running

    // The instructor may give the student another station while the question is open.
    (asked_about, shown_delay) = (station, delay)
    detail = "This is the distance that you're marked on. A correction or a redo won't change that."
    if await confirm_sending(distance, station, detail) {
      await Server.worksheet.send_distance(id, asked_about, shown_delay, distance)
    }
  }

  <form edits={edit @draft} key="{station} {delay}" on.submit={send(form)}>
    <DistanceField
      label="Distance to the earthquake"
      button="Send distance"
      distance={edit @draft}
    />
    <small class="muted">"Round to 0.1 km. Within {plain(tolerance)} km gets full marks."</small>
  </form>
}

// What a student has sent, which they may correct for as long as their team is waiting.
pub view SentDistance(id: Text, station: Station, first: Km, correction: Km?) {
  var is_correcting = false

  // This takes the focus when the form goes.
  <div class="stack sent-distance" tabindex="-1">
    <div class="row">
      <p class="alert success" role="status">
        if correction is some(latest) {
          "You corrected it to {plain(latest)} km."
        } else {
          "You sent {plain(first)} km."
        }
      </p>
      if not @is_correcting {
        <button on.click={@is_correcting = true}>"Correct it"</button>
      }
    </div>
    if @is_correcting {
      <CorrectionForm id={id} station={station} on.close={@is_correcting = false}/>
    }
    if @is_correcting or correction is not none { <MarkedOn first={first}/> }
  </div>
}

pub view MarkedOn(first: Km) {
  <p class="muted">"You're marked on your first distance, {plain(first)} km."</p>
}

view CorrectionForm(id: Text, station: Station, on.close) {
  var draft = Draft<Distance>.blank()

  action send(distance: Distance) {
    skip if running

    if await confirm_sending(distance, station, "It changes your circle, but not your mark.") {
      await Server.worksheet.correct_distance(id, station, distance)
      on.close()
    }
  }

  <form edits={edit @draft} key={station} on.submit={send(form)}>
    <DistanceField
      label="Your corrected distance"
      button="Send correction"
      distance={edit @draft}
      autofocus
    />
    <div>
      <button type="button" class="small" on.click={on.close()}>"Leave it as it is"</button>
    </div>
  </form>
}

pub view RedoForm(id: Text, station: Station) {
  var draft = Draft<Distance>.blank()

  action send(distance: Distance) {
    skip if running

    if await confirm_sending(
      distance,
      station,
      "It replaces your circle, and there's no third try.",
    ) {
      await Server.worksheet.send_redo(id, station, distance)
    }
  }

  <form edits={edit @draft} key={station} on.submit={send(form)}>
    <DistanceField label="Your second distance" button="Send redo" distance={edit @draft}/>
  </form>
}

fn confirm_sending(distance: Km, station: Station, detail: Str) -> Bool {
  question = "Send {plain(distance)} km for station {letter(station)}?"
  await dialog.confirm(question, detail: detail, accept: "Send it")
}

view DistanceField(label: Str, button: Str, edit distance: Draft<Distance>, ...DistanceInput) {
  <fieldset class="distance-field">
    <label>
      {label}
      <span class="input">
        <DistanceInput aria-label={label} autocomplete="off" number={edit @distance} .../>
        "km"
      </span>
    </label>
    <button class="primary">{button}</button>
  </fieldset>
}
