import ./grid { at }

const crust = Rule.speeds(WaveSpeeds { p: 6, s: 3.5 })

test "a factor turns a distance into a delay, and back" {
  expect Rule.factor(8).delay(at(10, 20), at(40, 60)) == 6.25
  expect Rule.factor(8).distance(6.25) == 50
  expect Rule.factor(7.5).distance(1.02) == 7.7  // That's 7.65, rounded up.
}

test "with two speeds, the delay is the difference between their travel times" {
  // In 84 km, the S wave takes 24 s and the P wave 14 s.
  expect crust.delay(at(0, 0), at(84, 0)) == 10
  expect crust.distance(12.35) == 103.7
}

test "a delay that's just past a half is rounded up" {
  // That's 72.86288 km and 9.71505 s. Cutting the distance to whole meters would give 9.71493 s.
  expect Rule.factor(7.5).delay(at(103, 100), at(50, 150)) == 9.72
  expect Rule.factor(8).delay(at(0, 0), at(65, 0)) == 8.13  // That's 8.125 s exactly.
}

test "the shortest and longest delays fit" {
  (corner, opposite) = (at(0, 0), at(1_000, 1_000))
  expect each(crust, Rule.factor(1)).delay(corner, corner) == 0
  expect Rule.factor(1).delay(corner, opposite) == 1_414.21
  expect Rule.speeds(WaveSpeeds { p: 20, s: 1 }).delay(corner, opposite) == 1_343.5
  expect Rule.speeds(WaveSpeeds { p: 20, s: 10 }).delay(corner, opposite) == 70.71
}

// Floats check the claims' units, which a proof can't. This allows for their own rounding.
const float_error = 0.000_000_001

test "each sum is as near as its last digit allows" (rule: Rule, epicenter: Point, station: Point) {
  across = F64(epicenter.east) - F64(station.east)
  up = F64(epicenter.north) - F64(station.north)
  km = (across * across + up * up).sqrt()
  seconds_per_km = match rule {
    :factor(factor) => 1.0 / F64(factor)
    :speeds(WaveSpeeds { p, s }) => 1.0 / F64(s) - 1.0 / F64(p)
  }

  delay = rule.delay(epicenter, station)
  radius = F64(rule.distance(delay))
  expect (F64(delay) - km * seconds_per_km).abs() <= 0.005 + float_error
  expect (radius - F64(delay) / seconds_per_km).abs() <= 0.05 + float_error
  expect (radius - km).abs() <= 0.15 + float_error
}
