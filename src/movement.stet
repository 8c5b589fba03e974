// Adds up all the ways in which a stretch of the body can move on its track.
import ./car { Bogies, Car, Span, Suspension }
import ./overhang { Position, can_follow, extreme_places, lies_between }
import ./plane { micrometers_per_mm }
import ./speeds { Band }
import ./track { Bend, Track }
import ./units { Degrees, Speed }

// The body first rolls about its roll center, and then sways along and square to the rails' plane.
// Overhang moves it level, however the rails tilt, because both bogies are at one height. It may do
// any amount of each at once. Lengths are in micrometers and angles in radians, and both are
// positive to the right.
pub data Movement {
  overhang: Sideways,
  lateral: Int,   // left or right
  vertical: Int,  // up or down
  roll_center: Int,
  roll: Roll,
}

// It runs from `start`, on the side that the body leans to at a band's lowest speed, to `end`. A
// higher speed only takes `end` farther, as far as `row_end` at the top of the band's sway row.
pub data Roll { start: F64, end: F64, row_end: F64, grows_with_speed: Bool }

pub data Sideways { leftmost: Int, rightmost: Int }

pub fn Sideways.extremes(self) -> List<Int> {
  if @leftmost == @rightmost { [@leftmost] } else { [@leftmost, @rightmost] }
}

pub fn Movement.of(car: Car, span: Span, track: Track, band: Band) -> Movement {
  claim result.overhang == sideways(car.bogies, span, track.bend)
  claim result.lateral == band.sway.lateral_mm * 1000
  claim result.vertical == band.sway.vertical_mm * 1000
  claim result.roll_center == car.suspension.roll_center_mm * 1000

  Movement {
    overhang: sideways(car.bogies, span, track.bend),
    lateral: band.sway.lateral_mm * micrometers_per_mm,
    vertical: band.sway.vertical_mm * micrometers_per_mm,
    roll_center: car.suspension.roll_center_mm * micrometers_per_mm,
    roll: Roll.of(car.suspension, track, band),
  }
}

fn Roll.of(suspension: Suspension, track: Track, band: Band) -> Roll {
  // The lean only grows one way with speed, so its extremes are at the ends of the band.
  slow = lean(suspension, track, band.from_kmh)
  fast = lean(suspension, track, band.to_kmh)
  fastest = lean(suspension, track, band.sway.speed_kmh)
  sway = if fastest < slow { -radians(band.sway.roll_deg) } else { radians(band.sway.roll_deg) }
  Roll {
    start: slow - sway,
    end: fast + sway,
    row_end: fastest + sway,
    grows_with_speed: fastest != slow,
  }
}

// Whether the body has just one angle, at every speed in the row.
pub fn Roll.is_still(self) -> Bool { @start == @row_end }

// Every part of a car passes each structure, so one range covers the middle and the ends.
fn sideways(bogies: Bogies, span: Span, bend: Bend?) -> Sideways {
  require if bend is some(curve) { can_follow(bogies, curve.radius) }

  // The range holds every place in the stretch.
  spec left = result.leftmost
  spec right = result.rightmost
  claim if bend is none { left == 0 and right == 0 }
  claim if bend is some(curve) {
    every along in span.from_mm * 1000..=span.to_mm * 1000 {
      match curve.toward {
        :right => lies_between(bogies, curve.radius, along, -right, -left)
        :left => lies_between(bogies, curve.radius, along, left, right)
      }
    }
  }

  curve = bend else return Sideways { leftmost: 0, rightmost: 0 }
  found = overhang.overhang(bogies, span, curve.radius)
  (inner, outer) = (found.innermost.micrometers, found.outermost.micrometers)
  match curve.toward {
    :left => Sideways { leftmost: inner, rightmost: outer }
    :right => Sideways { leftmost: -outer, rightmost: -inner }
  }
}

// The place in a stretch of the car whose overhang is `shift` to the right. On straight track
// they're all alike, and this takes the one nearest the middle of the car.
pub fn place_shifted_by(bogies: Bogies, span: Span, bend: Bend?, shift: Int) -> Position {
  claim span.from_mm * 1000 <= result <= span.to_mm * 1000

  curve = bend else return extreme_places(bogies, span).0
  overhang.place_at(bogies, span, curve.radius, -curve.toward.sign * shift)
}

// A stopped car leans toward the low rail, and a fast one toward the outside of the curve.
fn lean(suspension: Suspension, track: Track, speed: Speed) -> F64 {
  stop = radians(suspension.max_lean_deg)
  (F64(suspension.flexibility.units) / 1000.0 * track.unbalanced_angle(speed)).clamp(-stop, stop)
}

fn radians(angle: Degrees) -> F64 { (F64(angle.units) / 1000.0).to_radians() }
