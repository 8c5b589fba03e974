// A car at one location, with all that it has to clear there.
import json { Json }
import ./car { Car }
import ./envelope { BodyPoint, Envelope }
import ./gap { Solid }
import ./overhang { can_follow }
import ./plane { Point }
import ./polygon { Polygon }
import ./route { Location, Margin, Outline, Route }
import ./speeds { Band }
import ./track { Bend, Track }
import ./units { Name, Speed, to_point }

pub data Site { car: Car, track: Track, obstacles: List<Obstacle> }
pub data Obstacle { name: Name, kind: Kind, required_mm: Margin, solids: List<Solid> }

pub type Kind = tunnel | structure | platform

// The least gap to one obstacle at any speed from `from_kmh` to `to_kmh`. It's negative for an
// overlap.
pub data Gap {
  obstacle: Name,
  kind: Kind,
  gap_mm: Int,
  required_mm: Margin,
  from_kmh: Speed,
  to_kmh: Speed,
  body_point: BodyPoint,
}

pub Gap is Json

// The car's axles can't all stand on the curve, so it has no overhang to work out.
pub data CurveTooTight { location: Name, car: Name }

CurveTooTight is Shown {
  fn text(self) -> Text {
    "{@location}: the curve is too tight for the bogies of {@car}"
  }
}

pub fn Site.of(car: Car, route: Route, location: Location) -> Site fails CurveTooTight {
  bend =
    location.curve.map(curve => Bend { toward: curve.toward, radius: curve.radius_m.units * 1000 })
  if bend is some(curve) and not can_follow(car.bogies, curve.radius) {
    fail CurveTooTight { location: location.name, car: car.name }
  }

  track = Track {
    center: Point { x: 0, y: 0 },
    gauge_mm: route.gauge_mm,
    bend,
    tilt: location.tilt,
  }

  limits = route.limits
  obstacles = location.tunnels.map(
    each => fixed(each.name, :tunnel, limits.structure_mm, each.outline)
  )
    + location.structures.map(
      each => fixed(each.name, :structure, limits.structure_mm, each.outline)
    )
    + location.platforms.map(each => fixed(each.name, :platform, limits.platform_mm, each.outline))
  Site { car, track, obstacles }
}

fn fixed(name: Name, kind: Kind, required_mm: Margin, outline: Outline) -> Obstacle {
  solid = Solid { outline: Polygon(outline.map(to_point)), is_opening: kind is :tunnel }
  Obstacle { name, kind, required_mm, solids: [solid] }
}

// One gap for each obstacle, in order.
pub fn Site.gaps(self, band: Band) -> List<Gap> {
  claim result.size == @obstacles.size
  claim every index, gap in result {
    gap.obstacle == @obstacles[index].name and gap.required_mm == @obstacles[index].required_mm
  }

  swept = Envelope.of(@car, @track, band)
  @obstacles.map(obstacle => {
    nearest = gap.nearest(swept.shapes, obstacle.solids)
    Gap {
      obstacle: obstacle.name,
      kind: obstacle.kind,
      gap_mm: plane.whole_mm(nearest.micrometers),
      required_mm: obstacle.required_mm,
      from_kmh: band.from_kmh,
      to_kmh: band.to_kmh,
      body_point: swept.body_point(@car, nearest),
    }
  })
}

// What's left over after the required gap. It's negative if the car comes too close.
pub fn Gap.spare_mm(self) -> Int { @gap_mm - @required_mm }
