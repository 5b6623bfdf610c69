// Looks for a place that three stations would take for the epicenter. Distances are rounded, so
// there can be one far away if the stations are nearly in a line, or are bunched together.
import ./grid { Coordinate, GridSize, Km, Point }

// Two earthquakes can give a station the same delay if their distances differ by up to this.
const blur: Km = 0.2

// Returns three of the stations, and a place more than `beyond` from the epicenter that they can't
// tell from it.
pub fn find(
  size: GridSize,
  stations: [Point],
  epicenter: Point,
  beyond: Km,
) -> ((Int, Int, Int), Point)? {
  claim (result is not none) == exists(size, stations, epicenter, beyond)

  side = Span { from: 0, to: Km(size) }
  for c in 0..stations.size {
    for b in 0..c {
      for a in 0..b {
        search = Search { stations: [stations[a], stations[b], stations[c]], epicenter, beyond }
        if search.within(Area { east: side, north: side }) is some(place) {
          return ((a, b, c), place)
        }
      }
    }
  }

  none
}

pub spec fn exists(size: GridSize, stations: [Point], epicenter: Point, beyond: Km) -> Bool {
  any c in 0..stations.size {
    any b in 0..c {
      any a in 0..b {
        any place: Point {
          place.is_on_grid(size)
            and Search {
              stations: [stations[a], stations[b], stations[c]],
              epicenter,
              beyond,
            }.is_lookalike(place)
        }
      }
    }
  }
}

data Search { stations: [Point; 3], epicenter: Point, beyond: Km }

spec fn Search.is_lookalike(self, place: Point) -> Bool {
  place.distance_to(@epicenter) > @beyond and every station in @stations {
    (place.distance_to(station) - @epicenter.distance_to(station)).abs() <= blur
  }
}

// A grid has up to 100 million points, so this halves it, and drops each part that can't have one.
// allow(deep-input): the largest grid can be halved 28 times.
fn Search.within(self, area: Area) -> Point? {
  decreases (area.east.length() + area.north.length()).units
  claim if result is some(found) {
    area.has(found) and @is_lookalike(found)
  } else {
    every place: Point { not (area.has(place) and @is_lookalike(place)) }
  }

  if area.distances_to(@epicenter).1 <= @beyond { return none }
  for station in @stations {
    (radius, (least, greatest)) = (@epicenter.distance_to(station), area.distances_to(station))
    if least > radius + blur or greatest < radius - blur { return none }
  }

  (first, second) = area.halves() else return Point { east: area.east.from, north: area.north.from }
  if @within(first) is some(found) { return found }
  @within(second)
}

// Both ends are included.
data Span { from: Coordinate, to: Coordinate } where from <= to
data Area { east: Span, north: Span }

spec fn Area.has(self, place: Point) -> Bool {
  @east.from <= place.east <= @east.to and @north.from <= place.north <= @north.to
}

// The least and the greatest distance from anywhere in the area.
fn Area.distances_to(self, point: Point) -> (Km, Km) {
  claim every place: Point {
    if @has(place) { result.0 <= place.distance_to(point) <= result.1 }
  }

  nearest = Point { east: @east.nearest_to(point.east), north: @north.nearest_to(point.north) }
  farthest = Point {
    east: @east.farthest_from(point.east),
    north: @north.farthest_from(point.north),
  }

  prove every place: Point {
    if @has(place) {
      nearest.distance_to(point) <= place.distance_to(point) <= farthest.distance_to(point)
    }
  } by {
    if @has(place) {
      nearer_both_ways(nearest, place, point)
      nearer_both_ways(place, farthest, point)
    }
  }

  (nearest.distance_to(point), farthest.distance_to(point))
}

// Cuts the longer side. This is none for a single point.
fn Area.halves(self) -> (Area, Area)? {
  if @east.length() >= @north.length() {
    (west, east) = try @east.halves()
    (Area { ..self, east: west }, Area { ..self, east })
  } else {
    (south, north) = try @north.halves()
    (Area { ..self, north: south }, Area { ..self, north })
  }
}

fn Span.length(self) -> Km { @to - @from }

fn Span.nearest_to(self, at: Coordinate) -> Coordinate { min(max(at, @from), @to) }

fn Span.farthest_from(self, at: Coordinate) -> Coordinate {
  if at - @from > @to - at { @from } else { @to }
}

fn Span.halves(self) -> (Span, Span)? {
  if @from == @to { return none }
  middle = Km.units((@from.units + @to.units) / 2)
  (Span { from: @from, to: middle }, Span { from: middle + 0.1, to: @to })
}

proof fn nearer_both_ways(near: Point, far: Point, point: Point) {
  require (near.east - point.east).abs() <= (far.east - point.east).abs()
  require (near.north - point.north).abs() <= (far.north - point.north).abs()
  claim near.distance_to(point) <= far.distance_to(point)

  square_grows(near.east.units - point.east.units, far.east.units - point.east.units)
  square_grows(near.north.units - point.north.units, far.north.units - point.north.units)
  prove near.squared_distance(point) <= far.squared_distance(point)
}

proof fn square_grows(small: Int, large: Int) {
  require small.abs() <= large.abs()
  claim small * small <= large * large
}
