// The one part of a car that comes too near to one thing. A trim is likely to leave it too near,
// and trying just that pair again is far quicker than sweeping every section at every speed.
part of site

// It only has indexes, so it can be tried on the same car with any other amount.
pub data Clash { ours: Slice, target: Target }

// One section of a car, facing one way, in one of its bands.
data Slice { section: Size, facing: Facing, band: Size }

// `kind` is none for the proposed car's own kind, and otherwise an index into the traffic.
type Target =
  | tunnel(Size)
  | structure(Size)
  | platform(Size)
  | train(neighbor: Size, kind: Size?, slice: Slice)

// Whether this pair is still too near, so that the location can't be clear.
pub fn Clash.remains(self, car: Car, route: Route, location: Location) -> Bool
    fails CurveTooTight | CantTooSteep {
  claim if succeeds {
    if result and Site.of(car, route, location) returns site {
      any band in speeds.bands_up_to(car.sway, min(location.speed_kmh, car.top_speed_kmh)) {
        if site.gaps(band) returns gaps {
          any found in gaps { found.gap_mm < found.required_mm }
        }
      }
    }
  }

  track = track_for(car, route, location, (0, 0), location.tilt)
  obstacle = @target.obstacle(car, route, location)
  shapes = @ours.shapes(car, track, location.speed_kmh)
  is_near = gap.comes_within(shapes, obstacle.solids, obstacle.required_mm * micrometers_per_mm)
  spec band = bands_of(car, location.speed_kmh)[@ours.band]
  prove if is_near { not keeps_off(shapes, obstacle, obstacle.required_mm) }
  prove if Site.of(car, route, location) returns site { site.track == track }
  prove if is_near and Site.of(car, route, location) returns site and site.gaps(band) returns _ {
    any whole in site.obstacles {
      not keeps_off(Envelope.of(car, track, band, @ours.facing).shapes, whole, whole.required_mm)
    }
  }

  prove if is_near and Site.of(car, route, location) returns site and site.gaps(band) returns gaps {
    any found in gaps { found.gap_mm < found.required_mm }
  }

  is_near
}

// The pair that has the least to spare, which should be the last to clear. It's none if the
// location is clear. A poor choice would only cost time.
pub fn Clash.worst(car: Car, route: Route, location: Location) -> Clash?
    fails CurveTooTight | CantTooSteep {
  site = Site.of(car, route, location)
  var worst: Slice? = none, least = 0
  for slice in slices_of(car, location.speed_kmh) {
    shapes = slice.shapes(car, site.track, location.speed_kmh)
    for obstacle in site.obstacles {
      if has_less_to_spare(shapes, obstacle, edit least) { worst = slice }
    }
  }

  ours = try worst
  shapes = ours.shapes(car, site.track, location.speed_kmh)
  var clash: Clash? = none
  least = 0
  for target in targets_at(car, route, location) {
    obstacle = target.obstacle(car, route, location)
    if has_less_to_spare(shapes, obstacle, edit least) { clash = Clash { ours, target } }
  }

  clash
}

// If so, this lowers `least` to what they have, in micrometers.
fn has_less_to_spare(shapes: [Polygon], obstacle: Obstacle, edit least: Int) -> Bool {
  required = obstacle.required_mm * micrometers_per_mm
  spare = gap.nearest(shapes, obstacle.solids, required + least).micrometers - required
  spare < replace(edit least, spare)
}

fn bands_of(car: Car, limit: Speed) -> List<Band> {
  speeds.bands_up_to(car.sway, min(limit, car.top_speed_kmh))
}

// The fastest bands are first. They tend to be the widest, and then the rest are soon ruled out.
fn slices_of(car: Car, limit: Speed) -> List<Slice> {
  var slices = List<Slice>()
  for band in reverse 0..bands_of(car, limit).size {
    for facing in car.facings() {
      for section in 0..car.sections.size { slices.push(Slice { section, facing, band }) }
    }
  }

  slices
}

fn Slice.shapes(self, car: Car, track: Track, limit: Speed) -> List<Polygon> {
  require car.facings().has(@facing), @band < bands_of(car, limit).size
  claim if Envelope.of(car, track, bands_of(car, limit)[@band], @facing) returns swept {
    every shape in result { swept.shapes.has(shape) }
  }

  section = car.sections[@section]
  movement = Movement.of(car, section.span(), track, bands_of(car, limit)[@band])
  envelope.sweep(@section, section, @facing, movement, Chord.of(car.bogies, track)).shapes
}

fn targets_at(car: Car, route: Route, location: Location) -> List<Target> {
  var targets = List<Target>()
  for index in 0..location.tunnels.size { targets.push(:tunnel(index)) }
  for index in 0..location.structures.size { targets.push(:structure(index)) }
  for index in 0..location.platforms.size { targets.push(:platform(index)) }
  for index, neighbor in location.neighbors {
    for slice in slices_of(car, neighbor.speed_kmh) { targets.push(:train(index, none, slice)) }
    for kind, other in route.traffic {
      for slice in slices_of(other, neighbor.speed_kmh) { targets.push(:train(index, kind, slice)) }
    }
  }

  targets
}

// One of the location's obstacles, or for a train, just a slice of it.
fn Target.obstacle(self, car: Car, route: Route, location: Location) -> Obstacle {
  claim if succeeds {
    if Site.of(car, route, location) returns site {
      any whole in site.obstacles { is_part_of(result, whole) }
    }
  }

  limits = route.limits
  match self {
    :tunnel(index) => {
      tunnel = location.tunnels[index]
      fixed(tunnel.name, :tunnel, limits.structure_mm, tunnel.outline)
    }
    :structure(index) => {
      structure = location.structures[index]
      fixed(structure.name, :structure, limits.structure_mm, structure.outline)
    }
    :platform(index) => {
      platform = location.platforms[index]
      fixed(platform.name, :platform, limits.platform_mm, platform.outline)
    }
    :train(index, none, slice) => slice.passing(car, route, location, location.neighbors[index])
    :train(index, some(kind), slice) =>
      slice.passing(route.traffic[kind], route, location, location.neighbors[index])
  }
}

fn Slice.passing(self, car: Car, route: Route, location: Location, neighbor: Neighbor) -> Obstacle {
  claim if succeeds {
    if passing(car, route, location, neighbor) returns whole { is_part_of(result, whole) }
  }

  track = track_for(car, route, location, neighbor.center, neighbor.tilt else location.tilt)
  Obstacle {
    name: car.name,
    kind: :train,
    required_mm: route.limits.passing_mm,
    solids: @shapes(car, track, neighbor.speed_kmh).map(outline => Solid { outline }),
  }
}

spec fn is_part_of(part: Obstacle, whole: Obstacle) -> Bool {
  part.required_mm == whole.required_mm and every solid in part.solids { whole.solids.has(solid) }
}
