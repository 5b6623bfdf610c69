// A student's team, while its distances are coming in.
import ../../src/worksheet { Assignment }
import ./map { StationChip }

pub view MembersCard(own: Assignment, has_started: Bool) {
  <section class="card stack">
    <div class="row">
      <h2>"Team {own.team}"</h2>
      if has_started {
        <span class="badge end">
          "{own.members.count(it => it.is_in)} of {own.members.size} in"
        </span>
      }
    </div>
    <ul class="places">
      for member in own.members {
        <li>
          <StationChip station={member.station}/>
          <span class="name">
            {member.name}
            if member.station == own.station { <span class="muted">" (you)"</span> }
          </span>
          if member.is_in {
            <span class="status success">"Sent"</span>
          } else if has_started {
            <span class="status">"Working"</span>
          }
        </li>
      }
    </ul>
  </section>
}
