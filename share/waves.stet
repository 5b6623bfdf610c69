// The rule that turns the delay between an earthquake's P wave and its S wave into a distance.
part waves_proofs

import ./grid { Km, Point }

pub type Seconds = Decimal(2)
pub type KmPerSecond = Decimal(2)
pub type Speed = KmPerSecond where 1 <= it <= 20, "Enter a number from 1 to 20."

// The largest grid's diagonal is 1,414.2 km, and each kilometer adds a second at most.
const longest_delay: Seconds = 1_500

// If the speeds were any closer, a delay in hundredths of a second couldn't fix a distance to a
// tenth of a kilometer.
pub data WaveSpeeds { p: Speed, s: Speed }
  where p.units * s.units <= 2_000 * (p.units - s.units),
    "The P wave has to be faster, so that a second of delay is 20 km at most."

// An instructor gives either the kilometers for each second of delay, or both waves' speeds.
pub type Rule = factor(Speed) | speeds(WaveSpeeds)

// The waves draw `seconds` apart in each `km` that they travel. It's a fraction, so that a rule of
// two speeds is exact too.
data Pace { km: Int, seconds: Int }
  where 1 <= km <= 4_000_000 and 1 <= seconds <= 200_000 and seconds <= km <= 20 * seconds

fn Rule.pace(self) -> Pace {
  match self {
    :factor(factor) => Pace { km: factor.units, seconds: 100 }
    :speeds(WaveSpeeds { p, s }) => Pace { km: p.units * s.units, seconds: 100 * (p - s).units }
  }
}

// What a station records, to the nearest hundredth of a second.
pub fn Rule.delay(self, epicenter: Point, station: Point) -> Seconds {
  claim never panics
  claim 0 <= result <= longest_delay
  claim @is_nearest_delay(result, epicenter, station)

  // Distances are in tenths and this delay is in two-hundredths, which is a factor of 20.
  squared = 20 * 20 * epicenter.squared_distance(station)
  pace = @pace()
  half_hundredths = scale_root(squared, pace)
  delay = Seconds.units((half_hundredths + 1) / 2)
  proof delay_fits(self, delay, epicenter, station, half_hundredths)
  delay
}

// The root of `squared`, times the pace's seconds for each km, and rounded down. The root is taken
// last, so that nothing is rounded twice.
fn scale_root(squared: Int, pace: Pace) -> Int {
  require 0 <= squared <= 80_000_000_000
  claim never panics
  claim 0 <= result <= 300_000
  claim square(result * pace.km) <= squared * square(pace.seconds) < square((result + 1) * pace.km)

  Int(i128(squared) * (pace.seconds * pace.seconds) / (pace.km * pace.km)).isqrt()
}

// What a student should get from that delay, to the nearest tenth of a kilometer.
pub fn Rule.distance(self, delay: Seconds) -> Km {
  require 0 <= delay <= longest_delay
  claim never panics
  claim @is_nearest_distance(result, delay)

  pace = @pace()
  Km.units(divide_rounding(delay.units * pace.km, 10 * pace.seconds))
}

// A half is rounded up, as a student would.
fn divide_rounding(amount: Int, divisor: Int) -> Int {
  require divisor > 0
  claim -divisor < 2 * (result * divisor - amount) <= divisor

  (2 * amount + divisor).floor_div(2 * divisor)
}

// ## What the sums have to give
// These follow the formulas that a student is shown, and share nothing with the code above.

// Whether `halves` two-hundredths of a second are no more than the exact delay. That's the distance
// over the factor, or distance / Vs − distance / Vp. Both sides are squared, to avoid the root.
spec fn Rule.takes_at_least(self, halves: Int, epicenter: Point, station: Point) -> Bool {
  across = epicenter.east.units - station.east.units
  up = epicenter.north.units - station.north.units
  squared = 4_000_000 * (across * across + up * up)
  halves <= 0 or match self {
    :factor(factor) => square(halves * factor.units) <= squared
    :speeds(WaveSpeeds { p, s }) =>
      square(halves * p.units * s.units) <= squared * square(p.units - s.units)
  }
}

spec fn square(n: Int) -> Int { n * n }

pub spec fn Rule.is_nearest_delay(self, delay: Seconds, epicenter: Point, station: Point) -> Bool {
  @takes_at_least(2 * delay.units - 1, epicenter, station)
    and not @takes_at_least(2 * delay.units + 1, epicenter, station)
}

// Whether `halves` twentieths of a kilometer are no more than delay × factor, or than
// delay × Vp × Vs ÷ (Vp − Vs).
spec fn Rule.gives_at_least(self, halves: Int, delay: Seconds) -> Bool {
  match self {
    :factor(factor) => 500 * halves <= delay.units * factor.units
    :speeds(WaveSpeeds { p, s }) =>
      500 * halves * (p.units - s.units) <= delay.units * p.units * s.units
  }
}

pub spec fn Rule.is_nearest_distance(self, distance: Km, delay: Seconds) -> Bool {
  @gives_at_least(2 * distance.units - 1, delay)
    and not @gives_at_least(2 * distance.units + 1, delay)
}
