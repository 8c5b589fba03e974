// Points, segments and boxes in a cross section of the line. x runs to the right and y runs up.
// Everything is in whole micrometers, so a gap of exactly 50 mm is never measured as 49.999.
part proofs/plane

pub const micrometers_per_mm = 1000

// A kilometer each way. That holds any outline however it's moved, and a product of two
// differences still fits in an Int.
pub const max_coordinate = 1_000_000_000

const max_distance_squared = 8 * max_coordinate * max_coordinate

pub type Coordinate = Int where -max_coordinate <= it <= max_coordinate

pub data Point { x: Coordinate, y: Coordinate }
pub data Segment { start: Point, end: Point }
pub data Bounds { left: Coordinate, right: Coordinate, bottom: Coordinate, top: Coordinate }

pub const everywhere = Bounds {
  left: -max_coordinate,
  right: max_coordinate,
  bottom: -max_coordinate,
  top: max_coordinate,
}

// Rounds to the nearest micrometer.
pub fn to_coordinate(micrometers: F64) -> Coordinate {
  micrometers.round().to_int(-max_coordinate, max_coordinate)
    else panic("the ranges in units.stet keep a body within a kilometer")
}

// Rounds down, so an overlap of 0.1 mm is a gap of -1 mm.
pub fn whole_mm(micrometers: Int) -> Int {
  claim result * 1000 <= micrometers < (result + 1) * 1000

  micrometers.floor_div(micrometers_per_mm)
}

// Rounds down.
pub fn Point.distance_to(self, other: Point) -> Int {
  ((@x - other.x) * (@x - other.x) + (@y - other.y) * (@y - other.y)).isqrt()
}

// Twice the area of the triangle that the point makes with the segment. It's positive if the point
// is to the left, looking from start to end.
pub fn Segment.cross(self, point: Point) -> Int {
  (@end.x - @start.x) * (point.y - @start.y) - (@end.y - @start.y) * (point.x - @start.x)
}

// How far along the segment the point lies. It's 0 abreast of the start, and `length_squared`
// abreast of the end.
pub fn Segment.dot(self, point: Point) -> Int {
  (@end.x - @start.x) * (point.x - @start.x) + (@end.y - @start.y) * (point.y - @start.y)
}

pub fn Segment.length_squared(self) -> Int { @dot(@end) }

// The distance from the point to the nearest place on the segment, rounded down.
pub fn Segment.distance_to(self, point: Point) -> Int {
  claim never panics
  claim result >= 0
  claim if 0 < @dot(point) < @length_squared() {
    result * result * @length_squared()
      <= @cross(point) * @cross(point)
      < (result + 1) * (result + 1) * @length_squared()
  }

  along = @dot(point)
  length_squared = @length_squared()
  if along <= 0 { return @start.distance_to(point) }
  if along >= length_squared { return @end.distance_to(point) }
  proof area_is_at_most_the_sides(
    @end.x - @start.x,
    @end.y - @start.y,
    point.x - @start.x,
    point.y - @start.y,
  )
  proof mul_monotonic(
    norm(point.x - @start.x, point.y - @start.y),
    max_distance_squared,
    length_squared,
  )
  height(@cross(point), length_squared)
}

// The height of a parallelogram, from its area and the square of its base, rounded down.
fn height(area: Int, base_squared: Int) -> Int {
  require base_squared > 0
  proved require area * area <= base_squared * max_distance_squared
  claim never panics
  claim result >= 0, result * result * base_squared <= area * area
  claim area * area < (result + 1) * (result + 1) * base_squared

  Int(i128(area) * i128(area) / base_squared).isqrt()
}

// No place on a segment is nearer to a point than the distance that's measured. The place is
// `part / whole` of the way along, and both sides are multiplied by `whole` and squared.
pub proof fn distance_is_never_overstated(
  segment: Segment,
  point: Point,
  distance: Int,
  part: Int,
  whole: Int,
) {
  require 0 <= part <= whole
  require distance == segment.distance_to(point)

  spec x = (point.x - segment.start.x) * whole - (segment.end.x - segment.start.x) * part
  spec y = (point.y - segment.start.y) * whole - (segment.end.y - segment.start.y) * part
  claim (distance * whole) * (distance * whole) <= x * x + y * y

  run = segment.end.x - segment.start.x
  rise = segment.end.y - segment.start.y
  if segment.dot(point) <= 0 {
    beyond_an_end(
      point.x - segment.start.x,
      point.y - segment.start.y,
      run,
      rise,
      distance,
      part,
      whole,
    )
  } else if segment.dot(point) >= segment.length_squared() {
    beyond_an_end(
      point.x - segment.end.x,
      point.y - segment.end.y,
      -run,
      -rise,
      distance,
      whole - part,
      whole,
    )
  } else {
    beside(point.x - segment.start.x, point.y - segment.start.y, run, rise, distance, part, whole)
  }
}

// Whether the segments have any place in common.
pub fn Segment.touches(self, other: Segment) -> Bool {
  claim never panics

  @bounds().least_gap(other.bounds()) <= 0
    and @cross(other.start).sign() * @cross(other.end).sign() <= 0
    and other.cross(@start).sign() * other.cross(@end).sign() <= 0
}

// Segments that have a place in common are found to touch. The place is `part / whole` of the way
// along the first, and `other_part / whole` along the other.
pub proof fn a_shared_place_is_found(
  segment: Segment,
  other: Segment,
  part: Int,
  other_part: Int,
  whole: Int,
) {
  require 0 <= part <= whole, 0 <= other_part <= whole, 0 < whole
  require blend(segment.start.x, segment.end.x, part, whole)
    == blend(other.start.x, other.end.x, other_part, whole)
  require blend(segment.start.y, segment.end.y, part, whole)
    == blend(other.start.y, other.end.y, other_part, whole)

  claim segment.touches(other)

  ranges_meet(segment.start.x, segment.end.x, part, other.start.x, other.end.x, other_part, whole)
  ranges_meet(segment.start.y, segment.end.y, part, other.start.y, other.end.y, other_part, whole)
  straddles(segment, other, part, other_part, whole)
  straddles(other, segment, other_part, part, whole)
}

// The value that's `part / whole` of the way from one to the other, multiplied by `whole`.
pub spec fn blend(from: Int, to: Int, part: Int, whole: Int) -> Int {
  from * (whole - part) + to * part
}

// The place on the segment that's nearest to the point, from 0 at its start to 1 at its end.
pub fn Segment.nearest_fraction(self, point: Point) -> F64 {
  along = @dot(point)
  if along <= 0 { return 0.0 }
  if along >= @length_squared() { return 1.0 }
  F64(along) / F64(@length_squared())
}

pub fn Segment.bounds(self) -> Bounds { Bounds.at(@start).including(@end) }

pub fn Bounds.at(point: Point) -> Bounds {
  Bounds { left: point.x, right: point.x, bottom: point.y, top: point.y }
}

pub spec fn Bounds.has(self, point: Point) -> Bool {
  @left <= point.x <= @right and @bottom <= point.y <= @top
}

pub spec fn Bounds.holds(self, other: Bounds) -> Bool {
  @left <= other.left and other.right <= @right and @bottom <= other.bottom and other.top <= @top
}

pub fn Bounds.including(self, point: Point) -> Bounds {
  Bounds {
    left: min(@left, point.x),
    right: max(@right, point.x),
    bottom: min(@bottom, point.y),
    top: max(@top, point.y),
  }
}

pub fn Bounds.nearest_to(self, point: Point) -> Point {
  Point { x: point.x.clamp(@left, @right), y: point.y.clamp(@bottom, @top) }
}

pub fn Bounds.union(self, other: Bounds) -> Bounds {
  @including(Point { x: other.left, y: other.bottom })
    .including(Point { x: other.right, y: other.top })
}

// Some items in a row, with one box around them, so that they can be ruled out together.
pub data Run { start: Size, end: Size, bounds: Bounds }

const run_size = 12

pub fn runs_of(count: Size, bounds_of: pure fn(Size) -> Bounds) -> List<Run> {
  // Every item is in a run, and inside its box.
  claim are_runs_of(result, count)
  claim every run in result {
    every index in run.start..run.end { run.bounds.holds(bounds_of(index)) }
  }

  List.filled_by(count.ceil_div(run_size), rank => {
    run_of(rank * run_size, min((rank + 1) * run_size, count), bounds_of)
  })
}

fn run_of(start: Size, end: Size, bounds_of: pure fn(Size) -> Bounds) -> Run {
  claim result.start == start, result.end == end
  claim every index in start..end { result.bounds.holds(bounds_of(index)) }

  var bounds = bounds_of(start)
  for index in start + 1..end { bounds = bounds.union(bounds_of(index)) }

  Run { start, end, bounds }
}

// Whether the runs have all of this many items, and no others.
pub spec fn are_runs_of(runs: [Run], count: Int) -> Bool {
  runs.all(run => run.end <= count) and every index in 0..count {
    index / run_size < runs.size
      and runs[index / run_size].start <= index < runs[index / run_size].end
  }
}

// A quick lower limit on the gap between anything in one box and anything in the other. If the
// boxes overlap, it's negative, and nothing in one lies deeper than that inside the other.
pub fn Bounds.least_gap(self, other: Bounds) -> Int {
  max(max(other.left - @right, @left - other.right), max(other.bottom - @top, @bottom - other.top))
}

// Two boxes are never farther apart than a segment in one is from a point in the other.
pub proof fn boxes_are_no_farther(segment: Segment, point: Point) {
  claim segment.bounds().least_gap(Bounds.at(point)) <= segment.distance_to(point)

  distance = segment.distance_to(point)
  x = point.x - segment.start.x
  y = point.y - segment.start.y
  run = segment.end.x - segment.start.x
  rise = segment.end.y - segment.start.y
  if segment.dot(point) <= 0 {
    // The start is nearest, as the end is in the next case.
    no_side_is_longer(x, y, distance + 1)
  } else if segment.dot(point) >= segment.length_squared() {
    no_side_is_longer(x - run, y - rise, distance + 1)
  } else {
    no_nearer_than_its_box(x, y, run, rise, distance + 1)
    no_nearer_than_its_box(-x, y, -run, rise, distance + 1)
    no_nearer_than_its_box(y, x, rise, run, distance + 1)
    no_nearer_than_its_box(-y, x, -rise, run, distance + 1)
  }
}
