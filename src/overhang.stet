// How far a car's body stands off the track's center line on a curve. The axles follow the curve
// and the body stays straight, so its middle cuts inside and its ends swing outside.
//
// This uses the true circle. The usual formula, length² / 8R, gives too little for the middle on
// a tight curve.
import ./car { Bogies, Span }

// In micrometers, up to 50 km and a little more for a track beside that.
pub type Radius = Int where 0 < it <= 50_100_000_000

// In micrometers from the front of the car.
pub type Position = Int where 0 <= it <= 100_000_000

// How many micrometers a place on the car is moved to one side.
pub data Shift { micrometers: Int, along: Position }

// The extremes for a stretch of the car, both measured toward the outside of the curve.
pub data Overhang { innermost: Shift, outermost: Shift }

// Midway between the bogies.
pub fn middle(bogies: Bogies) -> Position { (bogies.front_mm + bogies.rear_mm) * 500 }

// Whether the axles can all stand on a curve this tight.
pub fn can_follow(bogies: Bogies, radius: Radius) -> Bool {
  claim result == (from_center_squared(bogies, radius, middle(bogies)) > 0)

  distance_squared(bogies, radius, middle(bogies)) > 0
}

// The square of the distance from the curve's center to a place on the car's center line. A pivot
// is on the chord between its axles, and the body is on the chord between the pivots.
pub spec fn from_center_squared(bogies: Bogies, radius: Int, along: Int) -> Int {
  to_pivot = radius * radius - (bogies.wheelbase_mm * 500) * (bogies.wheelbase_mm * 500)
  to_pivot + (along - bogies.front_mm * 1000) * (along - bogies.rear_mm * 1000)
}

// Whether a place on the car is between these distances outside the track's center line.
pub spec fn lies_between(bogies: Bogies, radius: Int, along: Int, least: Int, most: Int) -> Bool {
  0 <= radius + least
    and least <= most
    and (radius + least) * (radius + least) <= from_center_squared(bogies, radius, along)
    and from_center_squared(bogies, radius, along) <= (radius + most) * (radius + most)
}

pub fn overhang(bogies: Bogies, span: Span, radius: Radius) -> Overhang {
  require can_follow(bogies, radius)

  spec least = result.innermost.micrometers
  spec most = result.outermost.micrometers

  // No place in the stretch goes beyond the extremes.
  claim every along in span.from_mm * 1000..=span.to_mm * 1000 {
    lies_between(bogies, radius, along, least, most)
  }

  // And the places that are named reach them, to within a micrometer.
  claim lies_between(bogies, radius, result.innermost.along, least, least + 1)
  claim lies_between(bogies, radius, result.outermost.along, most - 1, most)

  (nearest, farthest) = extreme_places(bogies, span)
  inner = root_rounded_down(distance_squared(bogies, radius, nearest))
  outer = root_rounded_down(distance_squared(bogies, radius, farthest) - 1) + 1
  prove every along in span.from_mm * 1000..=span.to_mm * 1000 {
    from_center_squared(bogies, radius, nearest)
      <= from_center_squared(bogies, radius, along)
      <= from_center_squared(bogies, radius, farthest)
  } by {
    farther_from_middle(bogies, radius, nearest, along)
    farther_from_middle(bogies, radius, along, farthest)
  }

  Overhang {
    innermost: Shift { micrometers: inner - radius, along: nearest },
    outermost: Shift { micrometers: outer - radius, along: farthest },
  }
}

// The place in a stretch of the car that stands this far outside the track's center line, or else
// the one that comes nearest to it.
pub fn place_at(bogies: Bogies, span: Span, radius: Radius, outward: Int) -> Position {
  require can_follow(bogies, radius)

  spec extremes = overhang(bogies, span, radius)
  spec reached = outward.clamp(extremes.innermost.micrometers, extremes.outermost.micrometers)
  claim span.from_mm * 1000 <= result <= span.to_mm * 1000
  claim lies_between(bogies, radius, result, reached - 1, reached + 1)

  Overhang { innermost, outermost } = overhang(bogies, span, radius)
  center = middle(bogies)
  prove (innermost.along, outermost.along) == extreme_places(bogies, span)
  proof farther_from_middle(bogies, radius, center, innermost.along)
  prove radius + innermost.micrometers >= 1
  if outward <= innermost.micrometers { return innermost.along }
  if outward >= outermost.micrometers { return outermost.along }

  from_center = i128(radius + outward)
  from_middle =
    root_rounded_down(from_center * from_center - distance_squared(bogies, radius, center))
  spec near = max(innermost.along - center, center - innermost.along)
  spec far = max(outermost.along - center, center - outermost.along)
  spec base = from_center_squared(bogies, radius, center)
  prove from_center_squared(bogies, radius, innermost.along) == base + near * near
  prove from_center_squared(bogies, radius, outermost.along) == base + far * far
  proof squares_rise(radius + innermost.micrometers + 1, radius + outward)
  proof squares_rise(radius + outward, radius + outermost.micrometers - 1)
  proof squares_rise(from_middle + 1, near)
  proof squares_rise(far + 1, from_middle)

  // So the place is between the two extremes, and within the stretch.
  prove near <= from_middle <= far
  proof squares_rise(radius + outward, from_middle)
  if outermost.along < center { center - from_middle } else { center + from_middle }
}

proof fn squares_rise(small: Int, large: Int) {
  claim if 0 <= small <= large { small * small <= large * large }
}

// The farther a place is from the car's middle, the farther it is from the curve's center.
proof fn farther_from_middle(bogies: Bogies, radius: Int, near: Int, far: Int) {
  spec center = middle(bogies)

  require max(near - center, center - near) <= max(far - center, center - far)

  claim from_center_squared(bogies, radius, near) <= from_center_squared(bogies, radius, far)
}

// The places in a stretch of the car that are nearest to the car's middle, and farthest from it.
pub fn extreme_places(bogies: Bogies, span: Span) -> (Position, Position) {
  from = span.from_mm * 1000
  to = span.to_mm * 1000
  center = middle(bogies)
  (center.clamp(from, to), if center - from >= to - center { from } else { to })
}

pub fn distance_squared(bogies: Bogies, radius: Radius, along: Position) -> i128 {
  claim result == from_center_squared(bogies, radius, along)

  half_wheelbase = bogies.wheelbase_mm * 500
  half_spacing = (bogies.rear_mm - bogies.front_mm) * 500
  from_middle = along - middle(bogies)
  i128(radius) * i128(radius)
    - half_wheelbase * half_wheelbase
    - half_spacing * half_spacing
    + from_middle * from_middle
}

// Int.isqrt can't take the square of a long radius.
fn root_rounded_down(square: i128) -> Int {
  require 0 <= square < 1 << 80
  claim 0 <= result, result * result <= square < (result + 1) * (result + 1)

  var low = 0, high = 1 << 40
  while high - low > 1 {
    guess = (low + high) / 2
    if i128(guess) * i128(guess) <= square { low = guess } else { high = guess }
  }

  low
}
