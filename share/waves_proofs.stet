// Proofs about how a delay and a distance are rounded. Nothing here runs.
part of waves

// A right calculation is never more than 0.15 km from the station's true distance, so rounding
// can't lead a team astray. The 4 and the 3 are because this counts in twentieths of a kilometer.
pub proof fn right_circle_passes_the_epicenter(rule: Rule, epicenter: Point, station: Point) {
  spec halves = 2 * rule.distance(rule.delay(epicenter, station)).units
  claim 4 * epicenter.squared_distance(station) <= square(halves + 3)
  claim halves <= 3 or square(halves - 3) <= 4 * epicenter.squared_distance(station)

  delay = rule.delay(epicenter, station)
  pace = rule.pace()
  squared = epicenter.squared_distance(station)
  in_pace(rule, 2 * delay.units - 1, epicenter, station)
  in_pace(rule, 2 * delay.units + 1, epicenter, station)
  squares_grow((2 * delay.units + 1) * pace.km, 10 * (halves + 3) * pace.seconds)
  cancel_square(4 * squared, square(halves + 3), 10 * pace.seconds)
  if halves > 3 {
    squares_grow(10 * (halves - 3) * pace.seconds, (2 * delay.units - 1) * pace.km)
    cancel_square(square(halves - 3), 4 * squared, 10 * pace.seconds)
  }
}

// The same, for a true distance that has been rounded too.
pub proof fn right_distance_is_near(rule: Rule, epicenter: Point, station: Point) {
  claim (rule.distance(rule.delay(epicenter, station)) - epicenter.distance_to(station)).abs()
    <= 0.2

  halves = 2 * rule.distance(rule.delay(epicenter, station)).units
  rounded = 2 * epicenter.distance_to(station).units
  right_circle_passes_the_epicenter(rule, epicenter, station)
  if rounded > halves + 4 { squares_grow(halves + 4, rounded - 1) }
  if rounded < halves - 4 { squares_grow(rounded + 1, halves - 3) }
}

// No other delay is as near as the one that's given.
pub proof fn has_one_nearest_delay(rule: Rule, delay: Seconds) {
  claim every epicenter: Point {
    every station: Point {
      rule.is_nearest_delay(delay, epicenter, station) == (delay == rule.delay(epicenter, station))
    }
  }

  prove every epicenter: Point {
    every station: Point {
      rule.is_nearest_delay(delay, epicenter, station) == (delay == rule.delay(epicenter, station))
    }
  } by {
    given = rule.delay(epicenter, station)
    spec (low, high) =
      (2 * min(delay.units, given.units) + 1, 2 * max(delay.units, given.units) - 1)
    in_pace(rule, low, epicenter, station)
    in_pace(rule, high, epicenter, station)
    if 0 < low <= high { squares_grow(low * rule.pace().km, high * rule.pace().km) }
  }
}

// A delay that was rounded down to `halves` gives the nearest hundredth.
proof fn delay_fits(rule: Rule, delay: Seconds, epicenter: Point, station: Point, halves: Int) {
  spec pace = rule.pace()

  require halves >= 0 and delay.units == (halves + 1) / 2
  require square(halves * pace.km)
    <= 400 * epicenter.squared_distance(station) * square(pace.seconds)
    < square((halves + 1) * pace.km)

  claim rule.is_nearest_delay(delay, epicenter, station)

  in_pace(rule, 2 * delay.units - 1, epicenter, station)
  in_pace(rule, 2 * delay.units + 1, epicenter, station)
  if delay > 0 {
    squares_grow((2 * delay.units - 1) * pace.km, halves * pace.km)
  }
}

// Restates either kind of rule as its pace.
proof fn in_pace(rule: Rule, halves: Int, epicenter: Point, station: Point) {
  spec pace = rule.pace()
  claim rule.takes_at_least(halves, epicenter, station)
    == (halves <= 0
      or square(halves * pace.km)
        <= 400 * epicenter.squared_distance(station) * square(pace.seconds))
}

proof fn squares_grow(small: Int, large: Int) {
  require 0 <= small <= large
  claim square(small) <= square(large)
}

proof fn cancel_square(a: Int, b: Int, factor: Int) {
  require factor > 0 and a * square(factor) <= b * square(factor)
  claim a <= b
}
