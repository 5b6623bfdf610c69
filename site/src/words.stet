// How lengths, points and stages are written.
import ../../share/grid { Km, Point }
import ../../src/state { Stage }

// Leaves the ".0" off a whole number.
pub fn plain(length: Km) -> Text {
  if length.units % 10 == 0 { "{length.units / 10}" } else { "{length}" }
}

pub fn position(point: Point) -> Text {
  "{plain(point.east)} km east, {plain(point.north)} km north"
}

pub view StageBadge(stage: Stage) {
  match stage {
    :preparing => <span class="badge">"Not started"</span>
    :running => <span class="badge success">"Running"</span>
    :closed => <span class="badge hue-1">"Closed"</span>
  }
}
