// The plain grid that an earthquake is set on. Lengths are exact decimals, so that no mark depends
// on how a float was rounded.

pub type Km = Decimal(1)

// A grid is a square of this many kilometers, with its origin in the southwest corner.
pub type GridSize = Int where 50 <= it <= 1_000, "Choose a grid of 50 to 1,000 km."

pub type Coordinate = Km where 0 <= it <= 1_000, "Enter a position on the grid."

pub data Point { east: Coordinate, north: Coordinate }

pub fn Point.is_on_grid(self, size: GridSize) -> Bool { @east <= Km(size) and @north <= Km(size) }

// The square of the distance between two points, counted in tenths of a kilometer.
pub fn Point.squared_distance(self, other: Point) -> Int {
  claim 0 <= result <= 200_000_000

  (across, up) = (@east.units - other.east.units, @north.units - other.north.units)
  across * across + up * up
}

// To the nearest tenth of a kilometer.
pub fn Point.distance_to(self, other: Point) -> Km {
  claim @is_nearest_distance(result, other)

  Km.units(((4 * @squared_distance(other)).isqrt() + 1) / 2)
}

pub proof fn distances_are_mutual() {
  claim every a: Point {
    every b: Point { a.distance_to(b) == b.distance_to(a) }
  }
}

// This counts in twentieths of a kilometer, and compares squares.
pub spec fn Point.is_nearest_distance(self, distance: Km, other: Point) -> Bool {
  (across, up) = (2 * (@east.units - other.east.units), 2 * (@north.units - other.north.units))
  (squared, doubled) = (across * across + up * up, 2 * distance.units)
  distance >= 0
    and squared < (doubled + 1) * (doubled + 1)
    and (distance == 0 or (doubled - 1) * (doubled - 1) <= squared)
}

// Two points that coincide are in line with any third.
pub fn are_in_line(a: Point, b: Point, c: Point) -> Bool {
  (b.east - a.east).units * (c.north - a.north).units
    == (b.north - a.north).units * (c.east - a.east).units
}
