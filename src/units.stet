// The quantities that cars and routes are described in. The ranges are far beyond any railway's,
// and are there to keep the arithmetic from overflowing.
import ./plane { Point, micrometers_per_mm }

pub type Millimeters = Int where 0 <= it <= 100_000
pub type Offset = Int where -100_000 <= it <= 100_000  // in millimeters
pub type Speed = Int where 0 <= it <= 1000             // in km/h
pub type MovingSpeed = Int where 1 <= it <= 1000
pub type Degrees = Decimal(3) where 0 <= it <= 45

pub type Name = Text where not it.is_blank(), "can't be blank"

// Millimeters to the right of the track's center line, and above the top of the rails.
pub type Spot = (Offset, Offset)

pub fn to_point(spot: Spot) -> Point {
  Point { x: spot.0 * micrometers_per_mm, y: spot.1 * micrometers_per_mm }
}
