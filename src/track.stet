// One track, as it lies at one location.
import ./overhang { Radius }
import ./plane { Point }
import ./units { Millimeters, Speed }

// Looking along the route, as all the outlines do.
pub table Side | sign: Int {
  left         | -1
  right        | 1
}

// `center` is midway between the tops of the rails, and the track tilts about it.
pub data Track { center: Point, gauge_mm: Gauge, bend: Bend?, tilt: Tilt }
  where tilt.cant_mm < gauge_mm

pub type Gauge = Int where 1 <= it <= 100_000  // in millimeters

pub data Bend { toward: Side, radius: Radius }

// The rail on the side that the track tilts toward is lower than the other by `cant_mm`.
pub data Tilt { toward: Side, cant_mm: Millimeters }

pub const level = Tilt { toward: :right, cant_mm: 0 }

const gravity = 9.80665  // in m/s²

// In radians, and positive toward the right.
pub fn Track.tilt_angle(self) -> F64 {
  (F64(@tilt.toward.sign * @tilt.cant_mm) / F64(@gauge_mm)).asin()
}

// The angle at which a plumb line hangs in a car at this speed, against the car's own upright. It's
// in radians, and positive if the load is thrown to the right.
pub fn Track.unbalanced_angle(self, speed: Speed) -> F64 {
  bend = @bend else return @tilt_angle()
  meters_per_second = F64(speed) / 3.6
  acceleration = meters_per_second * meters_per_second / (F64(bend.radius) / 1e6)
  @tilt_angle() - F64(bend.toward.sign) * (acceleration / gravity).atan()
}
