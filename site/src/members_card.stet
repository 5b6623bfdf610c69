// A student's team, while its distances are coming in.
import ../../src/worksheet { Assignment }
import ./map { StationChip }
import ./words { missing_members }

pub view MembersCard(own: Assignment, has_started: Bool) {
  <section class="card stack">
    <div class="row">
      <h2>"Team {own.team}"</h2>
      if has_started {
        <span class="badge end">
          "{own.members.count(it => it.is_in)} of {own.members.size} in"
        </span>
      }
    </div>
    <ul class="places">
      for member in own.members {
        <li>
          <StationChip station={member.station}/>
          <span class="name">
            {member.name}
            if member.station == own.station { <span class="muted">" (you)"</span> }
          </span>
          if member.is_in {
            <span class="status success">"Sent"</span>
          } else if has_started {
            <span class="status">"Working"</span>
          }
        </li>
      }
    </ul>
    if missing_members(own.members.size) is some(missing) {
      <p class="alert warning" role="status">
        "Your team needs {missing}, since it takes three circles to fix a point."
      </p>
    }
  </section>
}
