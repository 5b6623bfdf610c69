// The rule that turns the delay between an earthquake's P wave and its S wave into a distance.
import ./grid { Km, Point }

pub type Seconds = Decimal(2)
pub type KmPerSecond = Decimal(2)
pub type Speed = KmPerSecond where 1 <= it <= 20, "Enter a number from 1 to 20."

// If the speeds were any closer, a delay in hundredths of a second couldn't fix a distance to a
// tenth of a kilometer.
pub data WaveSpeeds { p: Speed, s: Speed }
  where p.units * s.units <= 2_000 * (p.units - s.units),
    "The P wave has to be faster, so that a second of delay is 20 km at most."

// An instructor gives either the kilometers for each second of delay, or both waves' speeds.
pub type Rule = factor(Speed) | speeds(WaveSpeeds)

// The waves draw `seconds` apart in each `km` that they travel. It's a fraction, so that a rule of
// two speeds is exact too.
data Pace { km: Int, seconds: Int }
  where 1 <= km <= 4_000_000 and 1 <= seconds <= 200_000 and km <= 20 * seconds

fn Rule.pace(self) -> Pace {
  match self {
    :factor(factor) => Pace { km: factor.units, seconds: 100 }
    :speeds(WaveSpeeds { p, s }) => Pace { km: p.units * s.units, seconds: 100 * (p - s).units }
  }
}

// What a station records, to the nearest hundredth of a second.
pub fn Rule.delay(self, epicenter: Point, station: Point) -> Seconds {
  meters = (10_000 * epicenter.squared_distance(station)).isqrt()
  pace = @pace()
  Seconds.units(divide_rounding(meters * pace.seconds, 10 * pace.km))
}

// What a student should get from that delay, to the nearest tenth of a kilometer.
pub fn Rule.distance(self, delay: Seconds) -> Km {
  pace = @pace()
  Km.units(divide_rounding(delay.units * pace.km, 10 * pace.seconds))
}

// A half is rounded up, as a student would.
fn divide_rounding(amount: Int, divisor: Int) -> Int {
  require divisor > 0
  claim -divisor < 2 * (result * divisor - amount) <= divisor

  (2 * amount + divisor).floor_div(2 * divisor)
}
