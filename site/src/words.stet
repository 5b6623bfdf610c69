// How lengths, points and stages are written.
import ../../share/grid { Point }
import ../../src/state { Stage }

// Leaves off the zeros after the point, as in "8" or "3.5".
pub fn plain<D: Decimal>(number: D) -> Text {
  var text = number.text()
  while text.has('.') and (text.ends_with("0") or text.ends_with(".")) {
    text.truncate(text.size - 1)
  }

  text
}

pub fn position(point: Point) -> Text {
  "{plain(point.east)} km east, {plain(point.north)} km north"
}

pub view StageBadge(stage: Stage) {
  match stage {
    :preparing => <span class="badge">"Not started"</span>
    :running => <span class="badge success">"Running"</span>
    :closed => <span class="badge hue-1">"Closed"</span>
  }
}
