// What's known about a route. Each location is one cross section of the line, seen looking along
// it. Its outlines are measured level and plumb from midway between the tops of the rails.
import json { Json }
import ./car { Car }
import ./polygon
import ./track { Gauge, Side, Tilt }
import ./units { Millimeters, MovingSpeed, Name, Speed, Spot, to_point }

pub data Route {
  name: Name,
  gauge_mm: Gauge,
  limits: Limits,
  locations: List<Location>,
  traffic: List<Car> = [],  // the existing cars that run on neighboring tracks
} where locations.size > 0, "a route needs at least one location"

// The least gaps that are allowed while passing, and the widest that's allowed at a door.
pub data Limits {
  structure_mm: Margin,
  platform_mm: Margin,
  passing_mm: Margin,
  max_platform_gap_mm: Millimeters,
}

// Never 0, since touching something isn't clearing it.
pub type Margin = Int where 1 <= it <= 100_000

pub data Location {
  name: Name,
  speed_kmh: MovingSpeed,
  curve: Curve?,
  tilt: Tilt = track.level,
  tunnels: List<Structure> = [],  // Their outlines are openings.
  structures: List<Structure> = [],
  platforms: List<Platform> = [],
  neighbors: List<Neighbor> = [],
}

// A track that runs parallel. Unless it has a tilt of its own, it has the location's.
pub data Neighbor { name: Name, center: Spot, speed_kmh: Speed, tilt: Tilt? }

pub data Curve { toward: Side, radius_m: Meters }

// Every other length is in millimeters, so a greater radius is likely to have been typed in those.
pub type Meters = Decimal(3) where 1 <= it <= 50_000

pub data Structure { name: Name, outline: Outline }

// `edge` is the corner that passengers step from.
pub data Platform { name: Name, outline: Outline, edge: Spot }
  where outline.has(edge), "the edge must be a corner of the outline",
    edge.0 != 0, "the edge must be to one side of the track"

pub type Outline = List<Spot>
  where polygon.is_simple(it.map(to_point)), "must go once around an area without touching itself"

pub Route is Json
