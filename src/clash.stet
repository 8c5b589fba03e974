// The one part of a car that comes too near to one thing. A trim is likely to leave it too near,
// and trying just that pair again is far quicker than sweeping every section at every speed.
part of site

// It holds nothing that a plan changes, so it can be tried on the same car with any other amount.
pub data Clash { ours: Slice, target: Target }

// One section of a train's car, in one of its conditions.
data Slice { section: Size, condition: Condition }

// `meeting` is an index into the location's meetings.
type Target = fixture(Fixture) | train(meeting: Size, slice: Slice)

// Whether this pair is still too near, so that the location can't be clear.
pub fn Clash.remains(self, car: Car, route: Route, location: Location) -> Bool
    fails CurveTooTight | CantTooSteep {
  claim if succeeds {
    if result and Site.of(car, route, location) returns site {
      any band in speeds.bands_up_to(car.sway, min(location.speed_kmh, car.top_speed_kmh)) {
        if site.gaps(band) returns gaps {
          any found in gaps { found.gap_mm < found.required_mm }
        }
      }
    }
  }

  train = Train.on_own_track(car, route, location)
  obstacle = @target.obstacle(car, route, location)
  shapes = @ours.shapes(train)
  is_near = gap.comes_within(shapes, obstacle.solids, obstacle.required_mm * micrometers_per_mm)
  spec track = train.track
  spec band = @ours.condition.band
  spec facing = @ours.condition.facing
  prove if is_near { not keeps_off(shapes, obstacle, obstacle.required_mm) }
  prove if Site.of(car, route, location) returns site { site.track == track }
  prove if is_near and Site.of(car, route, location) returns site and site.gaps(band) returns _ {
    any whole in site.obstacles {
      not keeps_off(Envelope.of(car, track, band, facing).shapes, whole, whole.required_mm)
    }
  }

  prove if is_near and Site.of(car, route, location) returns site and site.gaps(band) returns gaps {
    any found in gaps { found.gap_mm < found.required_mm }
  }

  is_near
}

// The pair that has the least to spare, which should be the last to clear. It's none if the
// location is clear. A poor choice would only cost time.
pub fn Clash.worst(car: Car, route: Route, location: Location) -> Clash?
    fails CurveTooTight | CantTooSteep {
  site = Site.of(car, route, location)
  train = Train.on_own_track(car, route, location)
  var worst: Slice? = none, least = 0
  for slice in slices_of(train) {
    shapes = slice.shapes(train)
    for obstacle in site.obstacles {
      spare = spare_up_to(least, shapes, obstacle)
      if spare < least { (worst, least) = (slice, spare) }
    }
  }

  ours = try worst
  shapes = ours.shapes(train)
  var clash: Clash? = none
  least = 0
  for target in targets_at(car, route, location) {
    spare = spare_up_to(least, shapes, target.obstacle(car, route, location))
    if spare < least { (clash, least) = (Clash { ours, target }, spare) }
  }

  clash
}

// The micrometers that are left after the required gap, or `most` if that's less.
fn spare_up_to(most: Int, shapes: [Polygon], obstacle: Obstacle) -> Int {
  required = obstacle.required_mm * micrometers_per_mm
  gap.nearest(shapes, obstacle.solids, required + most).micrometers - required
}

// The fastest bands are first. They tend to be the widest, and then the rest are soon ruled out.
fn slices_of(train: Train) -> List<Slice> {
  train.conditions().sorted_by(condition => -condition.band.to_kmh).flat_map(condition => {
    List.filled_by(train.car.sections.size, section => Slice { section, condition })
  })
}

fn Slice.shapes(self, train: Train) -> List<Polygon> {
  require train.conditions().has(@condition)
  claim if Envelope.of(train.car, train.track, @condition.band, @condition.facing) returns swept {
    every shape in result { swept.shapes.has(shape) }
  }

  section = train.car.sections[@section]
  movement = Movement.of(train.car, section.span(), train.track, @condition.band)
  chord = Chord.of(train.car.bogies, train.track)
  envelope.sweep(section, @condition.facing, movement, chord).shapes
}

fn targets_at(car: Car, route: Route, location: Location) -> List<Target> {
  var targets = fixtures_at(location).map(fixture => Target.fixture(fixture))
  for index, meeting in meetings_at(car, route, location) {
    train = Train.on_neighbor(meeting.car, route, location, meeting.neighbor)
    for slice in slices_of(train) { targets.push(:train(index, slice)) }
  }

  targets
}

// One of the location's obstacles, or for a train, just a slice of it.
fn Target.obstacle(self, car: Car, route: Route, location: Location) -> Obstacle {
  claim if succeeds {
    if Site.of(car, route, location) returns site {
      any whole in site.obstacles { is_part_of(result, whole) }
    }
  }

  match self {
    :fixture(fixture) => fixture.obstacle(route, location)
    :train(index, slice) => {
      meetings = meetings_at(car, route, location)
      slice.obstacle(meetings[index], route, location)
    }
  }
}

fn Slice.obstacle(self, meeting: Meeting, route: Route, location: Location) -> Obstacle {
  claim if succeeds {
    if passing(meeting.car, route, location, meeting.neighbor) returns whole {
      is_part_of(result, whole)
    }
  }

  train = Train.on_neighbor(meeting.car, route, location, meeting.neighbor)
  shapes = @shapes(train)
  prove train.car.facings().has(@condition.facing)
  prove speeds.bands_up_to(train.car.sway, train.limit_kmh).has(@condition.band)

  prove if room_for(train) returns room {
    every shape in shapes { room.has(shape) }
  }

  prove if passing(meeting.car, route, location, meeting.neighbor) returns whole {
    room_for(train) returns _ and are_solids_of(whole.solids, room_for(train))
  }

  prove if passing(meeting.car, route, location, meeting.neighbor) returns whole {
    every outline in shapes { whole.solids.has(Solid { outline }) }
  }

  moving(meeting.car.name, route.limits, shapes)
}

spec fn is_part_of(part: Obstacle, whole: Obstacle) -> Bool {
  part.required_mm == whole.required_mm and every solid in part.solids { whole.solids.has(solid) }
}
