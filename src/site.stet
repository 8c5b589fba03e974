// A car at one location, with all that it has to clear there.
part clash

import json { Json }
import ./car { Car }
import ./chord { Chord }
import ./envelope { BodyPoint, Envelope }
import ./gap { Solid }
import ./movement { Movement }
import ./obstacles {
  Fixture, Kind, Meeting, Obstacle, are_solids_of, fixed, fixtures_at, meetings_at, moving, passing,
  room_for,
}
import ./plane { micrometers_per_mm }
import ./polygon { Polygon }
import ./route { Location, Margin, Route }
import ./speeds { Band }
import ./track { Track }
import ./train { CantTooSteep, Condition, CurveTooTight, Train, cants_fit, lies_at }
import ./units { Name, Speed }

pub data Site { car: Car, track: Track, obstacles: List<Obstacle> }

// The least gap to one obstacle at any speed from `from_kmh` to `to_kmh`. It's negative for an
// overlap.
pub data Gap {
  obstacle: Name,
  kind: Kind,
  gap_mm: Int,
  required_mm: Margin,
  from_kmh: Speed,
  to_kmh: Speed,
  body_point: BodyPoint,
}

pub Gap is Json

pub fn Site.of(car: Car, route: Route, location: Location) -> Site
    fails CurveTooTight | CantTooSteep {
  // Nothing at the location is left out.
  claim if succeeds {
    result.obstacles.size
      == location.tunnels.size
        + location.structures.size
        + location.platforms.size
        + location.neighbors.size * (1 + route.traffic.size)
  }

  // The car is on the location's own track.
  claim if succeeds {
    result.car == car and lies_at(result.track, route, location, (0, 0), location.tilt)
  }

  claim if succeeds { cants_fit(location, route.gauge_mm) }

  // Each fixed thing has its own outline, and the limit for its kind.
  claim if succeeds {
    every tunnel in location.tunnels {
      result.obstacles.has(fixed(tunnel.name, :tunnel, route.limits.structure_mm, tunnel.outline))
    }
  }

  claim if succeeds {
    every structure in location.structures {
      result.obstacles.has(
        fixed(structure.name, :structure, route.limits.structure_mm, structure.outline)
      )
    }
  }

  claim if succeeds {
    every platform in location.platforms {
      result.obstacles.has(
        fixed(platform.name, :platform, route.limits.platform_mm, platform.outline)
      )
    }
  }

  // So does each train on each neighboring track.
  claim if succeeds {
    every neighbor in location.neighbors {
      passing(car, route, location, neighbor) returns _
        and result.obstacles.has(passing(car, route, location, neighbor))
        and every other in route.traffic {
          passing(other, route, location, neighbor) returns _
            and result.obstacles.has(passing(other, route, location, neighbor))
        }
    }
  }

  var obstacles = fixtures_at(location).map(fixture => fixture.obstacle(route, location))
  meetings = meetings_at(car, route, location)
  obstacles.append(meetings.map(meeting => passing(meeting.car, route, location, meeting.neighbor)))
  Site { car, track: Train.on_own_track(car, route, location).track, obstacles }
}

// Whether every shape is at least this far from the obstacle.
pub spec fn keeps_off(shapes: [Polygon], obstacle: Obstacle, mm: Int) -> Bool {
  every shape in shapes {
    every solid in obstacle.solids { gap.clears(shape, solid, mm * 1000) }
  }
}

// One gap for each obstacle, in order. It's the least of the ways that the car may face.
pub fn Site.gaps(self, band: Band) -> List<Gap> {
  claim result.size == @obstacles.size
  claim every index, gap in result {
    gap.obstacle == @obstacles[index].name and gap.required_mm == @obstacles[index].required_mm
  }

  claim every index, gap in result {
    gap.kind == @obstacles[index].kind
      and gap.from_kmh == band.from_kmh
      and gap.to_kmh == band.to_kmh
  }

  // Each is what was measured, rounded down to a whole millimeter, with the car facing as its body
  // point says.
  claim every index, reported in result {
    swept =
      Envelope.of(@car, @track, band, if reported.body_point.turned { :turned } else { :as_drawn })
    measured = gap.nearest(swept.shapes, @obstacles[index].solids)
    reported.gap_mm * 1000 <= measured.micrometers < (reported.gap_mm + 1) * 1000
  }

  // The car is only named as turned if it may turn, and has a wider gap as drawn.
  claim every index, reported in result {
    if reported.body_point.turned {
      drawn =
        gap.nearest(Envelope.of(@car, @track, band, :as_drawn).shapes, @obstacles[index].solids)
      @car.may_turn and (reported.gap_mm + 1) * 1000 <= drawn.micrometers
    }
  }

  // Neither way round has less.
  claim every facing in @car.facings() { Envelope.of(@car, @track, band, facing) returns _ }
  claim every facing in @car.facings() {
    every index, reported in result {
      measured =
        gap.nearest(Envelope.of(@car, @track, band, facing).shapes, @obstacles[index].solids)
      reported.gap_mm * 1000 <= measured.micrometers
    }
  }

  // So no edge of either swept area is nearer to the obstacle than that.
  claim every facing in @car.facings() {
    every index, reported in result {
      keeps_off(Envelope.of(@car, @track, band, facing).shapes, @obstacles[index], reported.gap_mm)
    }
  }

  envelopes = @car.facings().map(facing => Envelope.of(@car, @track, band, facing))
  @obstacles.map(obstacle => {
    // Of equal gaps this takes the first, which is the one as drawn.
    envelopes.map(swept => @gap_to(obstacle, swept, band)).min_by(gap => gap.gap_mm)
      else panic("a car faces some way")
  })
}

// A quick way to find that a gap is too small.
pub fn Site.is_too_near(self, band: Band) -> Bool {
  claim if result {
    any facing in @car.facings() {
      any obstacle in @obstacles {
        not keeps_off(
          Envelope.of(@car, @track, band, facing).shapes,
          obstacle,
          obstacle.required_mm,
        )
      }
    }
  }

  @car.facings().any(facing => {
    swept = Envelope.of(@car, @track, band, facing)
    @obstacles.any(obstacle => {
      gap.comes_within(swept.shapes, obstacle.solids, obstacle.required_mm * micrometers_per_mm)
    })
  })
}

fn Site.gap_to(self, obstacle: Obstacle, swept: Envelope, band: Band) -> Gap {
  nearest = gap.nearest(swept.shapes, obstacle.solids)
  Gap {
    obstacle: obstacle.name,
    kind: obstacle.kind,
    gap_mm: plane.whole_mm(nearest.micrometers),
    required_mm: obstacle.required_mm,
    from_kmh: band.from_kmh,
    to_kmh: band.to_kmh,
    body_point: swept.body_point(@car, nearest, obstacle.solids),
  }
}

// What's left over after the required gap. It's negative if the car comes too close.
pub fn Gap.spare_mm(self) -> Int { @gap_mm - @required_mm }
