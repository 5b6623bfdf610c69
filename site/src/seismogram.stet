// A made-up trace with the two arrivals marked. It's drawn from the delay alone, so it can't tell a
// student anything more than that number does.
import ../../share/waves { Seconds }

const width = 400
const p_arrival = 48.0
const axis_length = 320.0  // from the P wave's arrival to the last tick
const axis_seconds: List<Int> = [4, 8, 20, 40, 80, 200, 400, 800]

pub view Seismogram(delay: Seconds) {
  live span = axis_seconds.first_where(seconds => F64(delay) <= 0.75 * F64(seconds)) else 2_000
  live s_arrival = p_arrival + axis_length * F64(delay) / F64(@span)

  <svg
    class="seismogram"
    viewBox="0 0 {width} 136"
    role="img"
    aria-label="The S wave arrives {delay} seconds after the P wave"
  >
    <rect class="delay" x={p_arrival} y="20" width={@s_arrival - p_arrival} height="94"/>
    <polyline points={trace_points(@s_arrival)}/>
    <line class="arrival" x1={p_arrival} x2={p_arrival} y1="4" y2="114"/>
    <line class="arrival" x1={@s_arrival} x2={@s_arrival} y1="4" y2="114"/>
    <text class="wave" x={p_arrival - 9.0} y="15">"P"</text>
    <text class="wave" x={@s_arrival + 9.0} y="15">"S"</text>
    <line x2={width} y1="114" y2="114"/>
    for step in 0..=4 {
      x = p_arrival + axis_length * F64(step) / 4.0
      <line x1={x} x2={x} y1="114" y2="119"/>
      <text x={x} y="132">"{@span * step / 4} s"</text>
    }
  </svg>
}

fn trace_points(s_arrival: F64) -> Text {
  var points = ""
  for step in 0..=2 * width {
    x = F64(step) / 2.0
    noise = (x * 1.9).sin() * (x * 0.31).sin()
    motion = noise + 17.0 * wave(x - p_arrival, 1.5, 34.0) + 42.0 * wave(x - s_arrival, 0.7, 52.0)
    points.add("{x},{(67.0 - motion).to_fixed(1)} ")
  }

  points
}

// A wave is still until it arrives, and then rings and dies away.
fn wave(since: F64, frequency: F64, decay: F64) -> F64 {
  if since < 0.0 { return 0.0 }
  ringing = 0.7 * (since * frequency).sin() + 0.3 * (since * frequency * 1.63).sin()
  ringing * (-since / decay).exp()
}
