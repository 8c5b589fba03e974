// Puts a car on one of a location's tracks, and lists the ways in which it may run there. The
// ordinary check and the shortcuts for growth and trims all start from this.
import ./car { Car, Facing }
import ./overhang { can_follow }
import ./plane { micrometers_per_mm }
import ./route { Location, Neighbor, Route }
import ./speeds { Band }
import ./track { Bend, Tilt, Track }
import ./units { Millimeters, Name, Speed, Spot, to_point }

// It may be stopped, or run at any speed up to `limit_kmh`.
pub data Train { car: read Car, track: Track, limit_kmh: Speed }

// One way round, in one band of speeds.
pub data Condition { facing: Facing, band: Band }

// The car's axles can't all stand on the curve, so it has no overhang to work out.
pub data CurveTooTight { location: Name, car: Name }

CurveTooTight is Shown {
  fn text(self) -> Text {
    "{@location}: the curve is too tight for the bogies of {@car}"
  }
}

// No railway tilts its track this far, and a slip that lays the car on its side could take it clear
// of what it would hit. This isn't a `where` on Route, because that couldn't name the location.
pub data CantTooSteep { location: Name, cant_mm: Millimeters }

CantTooSteep is Shown {
  fn text(self) -> Text {
    "{@location}: a cant of {@cant_mm} mm is more than one fifth of the gauge"
  }
}

pub fn Train.on_own_track(car: Car, route: Route, location: Location) -> Train
    fails CurveTooTight | CantTooSteep {
  track = track_for(car, route, location, (0, 0), location.tilt)
  Train { car, track, limit_kmh: min(location.speed_kmh, car.top_speed_kmh) }
}

pub fn Train.on_neighbor(car: Car, route: Route, location: Location, neighbor: Neighbor) -> Train
    fails CurveTooTight | CantTooSteep {
  // It's on the neighbor's track, and runs at the neighbor's speed if it can.
  claim if succeeds {
    result.car == car
      and lies_at(result.track, route, location, neighbor.center, neighbor.tilt else location.tilt)
      and result.limit_kmh == min(neighbor.speed_kmh, car.top_speed_kmh)
  }

  track = track_for(car, route, location, neighbor.center, neighbor.tilt else location.tilt)
  Train { car, track, limit_kmh: min(neighbor.speed_kmh, car.top_speed_kmh) }
}

// Those as drawn come first, and each way round has its slowest band first.
pub fn Train.conditions(self) -> List<Condition> {
  claim every facing in @car.facings() {
    every band in speeds.bands_up_to(@car.sway, @limit_kmh) {
      result.has(Condition { facing, band })
    }
  }

  claim every condition in result {
    @car.facings().has(condition.facing)
      and speeds.bands_up_to(@car.sway, @limit_kmh).has(condition.band)
  }

  bands = speeds.bands_up_to(@car.sway, @limit_kmh)
  @car.facings().flat_map(facing => bands.map(band => Condition { facing, band }))
}

// Whether no track at the location tilts by more than a fifth of the gauge.
pub spec fn cants_fit(location: Location, gauge_mm: Int) -> Bool {
  5 * location.tilt.cant_mm <= gauge_mm and every neighbor in location.neighbors {
    if neighbor.tilt is some(tilt) { 5 * tilt.cant_mm <= gauge_mm }
  }
}

// Whether a track is centered on this spot, with this tilt and the route's gauge, and curves about
// the same center as the location's own.
pub spec fn lies_at(track: Track, route: Route, location: Location, at: Spot, tilt: Tilt) -> Bool {
  track.center.x == at.0 * 1000
    and track.center.y == at.1 * 1000
    and track.tilt == tilt
    and track.gauge_mm == route.gauge_mm
    and match location.curve {
      none => track.bend is none
      some(curve) => track.bend is some(bend)
        and bend.toward == curve.toward
        and match curve.toward {
          :left => bend.radius == (curve.radius_m.units + at.0) * 1000
          :right => bend.radius == (curve.radius_m.units - at.0) * 1000
        }
    }
}

fn track_for(car: Car, route: Route, location: Location, at: Spot, tilt: Tilt) -> Track {
  claim if succeeds { lies_at(result, route, location, at, tilt) }

  // Any route that can be read either makes a track or is refused.
  claim never panics

  if 5 * tilt.cant_mm > route.gauge_mm {
    fail CantTooSteep { location: location.name, cant_mm: tilt.cant_mm }
  }

  center = to_point(at)
  var track = Track { center, gauge_mm: route.gauge_mm, bend: none, tilt }
  if location.curve is some(curve) {
    radius = curve.radius_m.units * micrometers_per_mm - curve.toward.sign * center.x
    if radius <= 0 or not can_follow(car.bogies, radius) {
      fail CurveTooTight { location: location.name, car: car.name }
    }

    track.bend = Bend { toward: curve.toward, radius }
  }

  track
}
