// A student's own station: its delay, the rule, and the field for their distance.
import widgets/dialog
import ../../share/grid { Km }
import ../../share/setup { Setup, Station, letter }
import ../../share/waves { Rule, Seconds }
import ../../src/team { Distance }
import ../../src/worksheet
import ./map { StationChip }
import ./seismogram { Seismogram }
import ./words { plain, position }

// `children` is what the student has sent, or the form for sending it.
pub view StationCard(setup: Setup, station: Station, delay: Seconds, children: view()) {
  <section class="card stack station-card station-{station}">
    <div class="row">
      <StationChip station={station}/>
      <h2>"Your station"</h2>
      <small class="muted end">{position(setup.stations[station])}</small>
    </div>
    <Seismogram delay={delay}/>
    <dl class="givens">
      <dt>"S − P delay"</dt>
      <dd class="figure">"{delay} s"</dd>
      <dt>"Rule"</dt>
      <dd><RuleText rule={setup.rule}/></dd>
    </dl>
    children()
  </section>
}

pub view RuleText(rule: Rule) {
  match rule {
    :factor(factor) => "distance = delay × {plain(factor)} km/s"
    :speeds(speeds) => {
      "distance = delay × Vp × Vs ÷ (Vp − Vs)"
      <small>"Vp = {plain(speeds.p)} km/s, Vs = {plain(speeds.s)} km/s"</small>
    }
  }
}

pub view FirstDistanceForm(id: Text, station: Station, tolerance: Km) {
  action send(distance: Distance) {
    skip if running

    // The instructor may give the student another station while the question is open.
    asked_about = station
    detail = "This is the distance that you're marked on, and it can't be changed."
    if await confirm_sending(distance, station, detail) {
      await Server.worksheet.send_distance(id, asked_about, distance)
    }
  }

  <form on.submit={send(form)}>
    <DistanceField label="Distance to the earthquake" button="Send distance"/>
    <small class="muted">"Round to 0.1 km. Within {plain(tolerance)} km gets full marks."</small>
  </form>
}

pub view RedoForm(id: Text, station: Station) {
  action send(distance: Distance) {
    skip if running

    if await confirm_sending(
      distance,
      station,
      "It replaces your circle, and there's no third try.",
    ) {
      await Server.worksheet.send_redo(id, station, distance)
    }
  }

  <form on.submit={send(form)}>
    <DistanceField label="Your second distance" button="Send redo"/>
  </form>
}

fn confirm_sending(distance: Km, station: Station, detail: Str) -> Bool {
  question = "Send {plain(distance)} km for station {letter(station)}?"
  await dialog.confirm(question, detail: detail, accept: "Send it")
}

view DistanceField(label: Str, button: Str) {
  <fieldset name="distance" class="distance-field">
    <label>
      {label}
      <span class="input">
        <input name="distance" aria-label={label} inputmode="decimal" autocomplete="off" required/>
        "km"
      </span>
    </label>
    <button class="primary">{button}</button>
  </fieldset>
}
