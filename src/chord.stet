// A straight car on its track, seen from above. On a curve, only the cross section at its middle is
// square to the track. Any other is askew, so each point of it has an overhang of its own.
//
// A cross section is named here by the overhang of its center line, in micrometers to the right.
import ./car { Bogies }
import ./movement { Sideways }
import ./overhang
import ./plane { Point, to_coordinate }
import ./polygon { Polygon }
import ./track { Track }

pub type Chord { pub readonly track: Track, circle: Circle? }

// `outward` is 1 if the outside of the curve is to the right, and otherwise -1. `to_middle` is from
// the curve's center to the middle of the car.
data Circle { outward: F64, radius: F64, to_middle: F64 }

pub fn Chord.of(bogies: Bogies, track: Track) -> Chord {
  claim result.track == track

  circle = track.bend.map(bend => Circle {
    outward: F64(-bend.toward.sign),
    radius: F64(bend.radius),
    to_middle: F64(overhang.distance_squared(bogies, bend.radius, overhang.middle(bogies))).sqrt(),
  })

  Chord { track, circle }
}

// Where a point is at the location, given where it is from the car's center line.
pub fn Chord.over_track(self, point: Point, shift: Int) -> Point {
  circle = @circle else return @at(F64(point.x), point.y)
  @at(circle.off_track(F64(point.x), shift), point.y)
}

// The other way around: where a place at the location passes through a cross section.
pub fn Chord.over_car(self, place: Point, shift: Int) -> Point {
  x = F64(place.x - @track.center.x)
  Point {
    x: to_coordinate(@circle.map(circle => circle.off_car(x, shift)) else x),
    y: place.y - @track.center.y,
  }
}

// As the car goes by, a place crosses it on a level path. This is the cross section that it's in
// when it has gone a share of the way, from the leftmost one to the rightmost.
pub fn Chord.shift_passing(self, place: Point, shifts: Sideways, share: F64) -> Int {
  circle = @circle else return 0
  if share == 0.0 { return shifts.leftmost }
  if share == 1.0 { return shifts.rightmost }

  x = F64(place.x - @track.center.x)
  (start, end) = (circle.off_car(x, shifts.leftmost), circle.off_car(x, shifts.rightmost))
  to_coordinate(circle.shift_joining(start + (end - start) * share, x))
}

// Points at the location whose hull holds the hull of these, in every cross section of a stretch.
// They're part of what `whole` spans, and the spread of a part lies within that of the whole. On a
// curve, it's widened by `margin` micrometers to each side.
pub fn Chord.spread(
  self,
  points: [Point],
  shifts: Sideways,
  whole: [Point],
  margin: Int = 0,
) -> List<Point> {
  circle = @circle else return points.map(point => @over_track(point, 0))
  (inner, outer) = if circle.outward > 0.0 {
    (shifts.leftmost, shifts.rightmost)
  } else {
    (shifts.rightmost, shifts.leftmost)
  }

  // Between its ends, an edge that's askew bows toward the curve's center. So its ends are enough
  // on the outside, and on the inside this takes the tangent at the middle of the whole bow.
  xs = whole.map(point => point.x)
  middle =
    F64((xs.min() else panic("there are points")) + (xs.max() else panic("there are points"))) / 2.0
  (at_middle, slope) = (circle.off_track(middle, inner), circle.slope(middle, inner))
  inside = points.map(point => {
    @at(
      rounded_toward(-circle.outward, at_middle + slope * (F64(point.x) - middle), margin),
      point.y,
    )
  })

  inside + points.map(point => {
    @at(rounded_toward(circle.outward, circle.off_track(F64(point.x), outer), margin), point.y)
  })
}

// How far to either side of this chord's `spread` an earlier stage of a growing car may get, with
// bogies no closer than the `shorter` chord's. `may_shift` is whether its points may be anywhere in
// the hull of these. Returns none if they come too near the curve's center to tell.
pub fn Chord.stray(
  self,
  shorter: Chord,
  points: [Point],
  shifts: Sideways,
  may_shift: Bool,
) -> Int? {
  (some(circle), some(earlier)) = (@circle, shorter.circle) else return 0
  bounds = Polygon(copy points).bounds
  reach = F64(max(-bounds.left, bounds.right))
  nearest = circle.to_middle - reach
  if nearest <= reach { return none }

  // With the same overhang, a shorter chord is less askew. That moves a point, and its tangent.
  var stray = 2.0 * (earlier.to_middle - circle.to_middle) * reach / nearest

  // Other points take the tangent somewhere else, which is within the depth of the bow.
  if may_shift {
    along_squared =
      max(circle.along_squared(shifts.leftmost), circle.along_squared(shifts.rightmost))
    bend = min(along_squared / nearest.powi(2), 1.0) / nearest
    stray += bend * F64(bounds.right - bounds.left).powi(2) / 8.0
  }

  // One more micrometer covers the rounding.
  if may_shift or stray > 0.0 { to_coordinate(stray.ceil()) + 1 } else { 0 }
}

fn Chord.at(self, x: F64, y: Int) -> Point {
  Point { x: to_coordinate(x) + @track.center.x, y: y + @track.center.y }
}

fn rounded_toward(side: F64, x: F64, margin: Int) -> F64 {
  if side > 0.0 { x.ceil() + F64(margin) } else { x.floor() - F64(margin) }
}

// How far to the right of the track's center line a point is, if it's `x` to the right of the
// car's.
fn Circle.off_track(self, x: F64, shift: Int) -> F64 {
  @outward * (((@to_middle + @outward * x).powi(2) + @along_squared(shift)).sqrt() - @radius)
}

// How fast that changes with x.
fn Circle.slope(self, x: F64, shift: Int) -> F64 {
  @along_squared(shift).sqrt().atan2(@to_middle + @outward * x).cos()
}

// Solves `off_track` for x.
fn Circle.off_car(self, off_track: F64, shift: Int) -> F64 {
  @outward * (root((@radius + @outward * off_track).powi(2) - @along_squared(shift)) - @to_middle)
}

// Solves it for the shift.
fn Circle.shift_joining(self, x: F64, off_track: F64) -> F64 {
  along_squared = (@radius + @outward * off_track).powi(2) - (@to_middle + @outward * x).powi(2)
  @outward * (root(@to_middle.powi(2) + along_squared) - @radius)
}

// The square of a cross section's distance from the middle of the car. The middle's own overhang is
// rounded toward the curve's center, which would make this negative.
fn Circle.along_squared(self, shift: Int) -> F64 {
  to_section = @radius + @outward * F64(shift)
  max((to_section - @to_middle) * (to_section + @to_middle), 0.0)
}

// A place near the curve's center may never reach a cross section, and then this gives its nearest.
fn root(square: F64) -> F64 { max(square, 0.0).sqrt() }
