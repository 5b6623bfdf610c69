import ./grid { at }

const crust = Rule.speeds(WaveSpeeds { p: 6, s: 3.5 })

test "a factor turns a distance into a delay, and back" {
  expect Rule.factor(8).delay(at(10, 20), at(40, 60)) == 6.25
  expect Rule.factor(8).distance(6.25) == 50
  expect Rule.factor(7.5).distance(1.02) == 7.7  // That's 7.65, rounded up.
}

test "with two speeds, the delay is the difference between their travel times" {
  // In 84 km, the S wave takes 24 s and the P wave 14 s.
  expect crust.delay(at(0, 0), at(84, 0)) == 10
  expect crust.distance(12.35) == 103.7
}

test "a right calculation draws a circle through the epicenter" (
  rule: Rule,
  epicenter: Point,
  station: Point,
) {
  across = F64(epicenter.east) - F64(station.east)
  up = F64(epicenter.north) - F64(station.north)
  radius = F64(rule.distance(rule.delay(epicenter, station)))
  expect (radius - (across * across + up * up).sqrt()).abs() < 0.16
}
