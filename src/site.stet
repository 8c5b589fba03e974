// A car at one location, with all that it has to clear there.
import json { Json }
import ./car { Car }
import ./envelope { BodyPoint, Envelope }
import ./gap { Solid }
import ./overhang { can_follow }
import ./plane { micrometers_per_mm }
import ./polygon { Polygon }
import ./route { Location, Margin, Neighbor, Outline, Route }
import ./speeds { Band }
import ./track { Bend, Tilt, Track }
import ./units { Name, Speed, Spot, to_point }

pub data Site { car: Car, track: Track, obstacles: List<Obstacle> }
pub data Obstacle { name: Name, kind: Kind, required_mm: Margin, solids: List<Solid> }

pub type Kind = tunnel | structure | platform | train

// The least gap to one obstacle at any speed from `from_kmh` to `to_kmh`. It's negative for an
// overlap.
pub data Gap {
  obstacle: Name,
  kind: Kind,
  gap_mm: Int,
  required_mm: Margin,
  from_kmh: Speed,
  to_kmh: Speed,
  body_point: BodyPoint,
}

pub Gap is Json

// The car's axles can't all stand on the curve, so it has no overhang to work out.
pub data CurveTooTight { location: Name, car: Name }

CurveTooTight is Shown {
  fn text(self) -> Text {
    "{@location}: the curve is too tight for the bogies of {@car}"
  }
}

pub fn Site.of(car: Car, route: Route, location: Location) -> Site fails CurveTooTight {
  // Nothing at the location is left out.
  claim if succeeds {
    result.obstacles.size
      == location.tunnels.size
        + location.structures.size
        + location.platforms.size
        + location.neighbors.size * (1 + route.traffic.size)
  }

  limits = route.limits
  var obstacles = List<Obstacle>()
  for tunnel in location.tunnels {
    obstacles.push(fixed(tunnel.name, :tunnel, limits.structure_mm, tunnel.outline))
  }

  for structure in location.structures {
    obstacles.push(fixed(structure.name, :structure, limits.structure_mm, structure.outline))
  }

  for platform in location.platforms {
    obstacles.push(fixed(platform.name, :platform, limits.platform_mm, platform.outline))
  }

  // The proposed car will meet others of its own kind, as well as today's traffic.
  spec standing = obstacles.size
  for index, neighbor in location.neighbors {
    invariant obstacles.size == standing + index * (1 + route.traffic.size)

    obstacles.push(passing(car, route, location, neighbor))
    for other in route.traffic { obstacles.push(passing(other, route, location, neighbor)) }
  }

  Site { car, track: track_for(car, route, location, (0, 0), location.tilt), obstacles }
}

// A track at this location. All of them curve about the same center.
fn track_for(car: Car, route: Route, location: Location, at: Spot, tilt: Tilt) -> Track {
  center = to_point(at)
  var track = Track { center, gauge_mm: route.gauge_mm, bend: none, tilt }
  if location.curve is some(curve) {
    radius = curve.radius_m.units * micrometers_per_mm - curve.toward.sign * center.x
    if radius <= 0 or not can_follow(car.bogies, radius) {
      fail CurveTooTight { location: location.name, car: car.name }
    }

    track.bend = Bend { toward: curve.toward, radius }
  }

  track
}

fn fixed(name: Name, kind: Kind, required_mm: Margin, outline: Outline) -> Obstacle {
  solid = Solid { outline: Polygon(outline.map(to_point)), is_opening: kind is :tunnel }
  Obstacle { name, kind, required_mm, solids: [solid] }
}

// All the room that a car on the next track can take, whether it's stopped or at any speed.
fn passing(car: Car, route: Route, location: Location, neighbor: Neighbor) -> Obstacle {
  track = track_for(car, route, location, neighbor.center, neighbor.tilt else location.tilt)
  bands = speeds.bands_up_to(car.sway, min(neighbor.speed_kmh, car.top_speed_kmh))
  Obstacle {
    name: "{car.name} on {neighbor.name}",
    kind: :train,
    required_mm: route.limits.passing_mm,
    solids: bands.flat_map(band => Envelope.of(car, track, band).shapes
      .map(outline => Solid { outline })),
  }
}

// One gap for each obstacle, in order.
pub fn Site.gaps(self, band: Band) -> List<Gap> {
  claim result.size == @obstacles.size
  claim every index, gap in result {
    gap.obstacle == @obstacles[index].name and gap.required_mm == @obstacles[index].required_mm
  }

  // Each is what was measured, rounded down to a whole millimeter.
  claim every index, reported in result {
    measured = gap.nearest(Envelope.of(@car, @track, band).shapes, @obstacles[index].solids)
    reported.gap_mm * 1000 <= measured.micrometers < (reported.gap_mm + 1) * 1000
  }

  swept = Envelope.of(@car, @track, band)
  @obstacles.map(obstacle => {
    nearest = gap.nearest(swept.shapes, obstacle.solids)
    Gap {
      obstacle: obstacle.name,
      kind: obstacle.kind,
      gap_mm: plane.whole_mm(nearest.micrometers),
      required_mm: obstacle.required_mm,
      from_kmh: band.from_kmh,
      to_kmh: band.to_kmh,
      body_point: swept.body_point(@car, nearest, obstacle.solids),
    }
  })
}

// What's left over after the required gap. It's negative if the car comes too close.
pub fn Gap.spare_mm(self) -> Int { @gap_mm - @required_mm }
