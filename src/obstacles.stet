// What a car has to clear at a location, and the gap that each thing needs.
import ./car { Car }
import ./envelope { Envelope }
import ./gap { Solid }
import ./polygon { Polygon }
import ./route { Limits, Location, Margin, Neighbor, Outline, Route }
import ./speeds
import ./train { CantTooSteep, Condition, CurveTooTight, Train }
import ./units { Name, to_point }

pub data Obstacle { name: Name, kind: Kind, required_mm: Margin, solids: List<Solid> }

pub type Kind = tunnel | structure | platform | train

// Something that stands still, by its index in one of the location's lists.
pub type Fixture = tunnel(Size) | structure(Size) | platform(Size)

// One kind of car on one neighboring track.
pub data Meeting { car: read Car, neighbor: read Neighbor }

pub fn fixtures_at(location: Location) -> List<Fixture> {
  List.filled_by(location.tunnels.size, index => Fixture.tunnel(index))
    + List.filled_by(location.structures.size, index => Fixture.structure(index))
    + List.filled_by(location.platforms.size, index => Fixture.platform(index))
}

// The proposed car will meet others of its own kind, as well as today's traffic.
pub fn meetings_at(car: Car, route: Route, location: Location) -> List<Meeting> {
  claim result.size == location.neighbors.size * (1 + route.traffic.size)
  claim every neighbor in location.neighbors {
    result.has(Meeting { car, neighbor })
      and every other in route.traffic { result.has(Meeting { car: other, neighbor }) }
  }

  // And there are no others.
  claim every meeting in result {
    location.neighbors.has(meeting.neighbor)
      and (meeting.car == car or route.traffic.has(meeting.car))
  }

  var meetings = List<Meeting>()
  for neighbor in location.neighbors {
    meetings.push(Meeting { car, neighbor })
    for other in route.traffic { meetings.push(Meeting { car: other, neighbor }) }
  }

  meetings
}

pub fn Fixture.obstacle(self, route: Route, location: Location) -> Obstacle {
  match self {
    :tunnel(index) => {
      tunnel = location.tunnels[index]
      fixed(tunnel.name, :tunnel, route.limits.structure_mm, tunnel.outline)
    }
    :structure(index) => {
      structure = location.structures[index]
      fixed(structure.name, :structure, route.limits.structure_mm, structure.outline)
    }
    :platform(index) => {
      platform = location.platforms[index]
      fixed(platform.name, :platform, route.limits.platform_mm, platform.outline)
    }
  }
}

pub fn fixed(name: Name, kind: Kind, required_mm: Margin, outline: Outline) -> Obstacle {
  claim result.name == name, result.kind == kind, result.required_mm == required_mm
  claim result.solids.size == 1, result.solids[0].is_opening == (kind is :tunnel)
  claim result.solids[0].outline.corners.size == outline.size
  claim every index, corner in result.solids[0].outline.corners {
    corner.x == outline[index].0 * 1000 and corner.y == outline[index].1 * 1000
  }

  solid = Solid { outline: Polygon(outline.map(to_point)), is_opening: kind is :tunnel }
  Obstacle { name, kind, required_mm, solids: [solid] }
}

pub fn passing(car: Car, route: Route, location: Location, neighbor: Neighbor) -> Obstacle
    fails CurveTooTight | CantTooSteep {
  claim if succeeds {
    result.kind is :train and result.required_mm == route.limits.passing_mm
  }

  claim if succeeds {
    theirs = Train.on_neighbor(car, route, location, neighbor)
    room_for(theirs) returns _ and are_solids_of(result.solids, room_for(theirs))
  }

  train = Train.on_neighbor(car, route, location, neighbor)
  moving("{car.name} on {neighbor.name}", route.limits, room_for(train))
}

// A passing train that takes up these shapes.
pub fn moving(take name: Name, limits: Limits, take shapes: List<Polygon>) -> Obstacle {
  claim result.kind is :train, result.required_mm == limits.passing_mm
  claim are_solids_of(result.solids, old shapes)

  var solids = List<Solid>()
  for outline in take shapes { solids.push(Solid { outline }) }
  Obstacle { name, kind: :train, required_mm: limits.passing_mm, solids }
}

// Whether each solid fills the shape at the same index.
pub spec fn are_solids_of(solids: [Solid], shapes: [Polygon]) -> Bool {
  solids.size == shapes.size
    and every index, outline in shapes { solids[index] == Solid { outline } }
}

// All the room that a train can take, whichever way it may face and at any of its speeds.
pub fn room_for(train: Train) -> List<Polygon> {
  claim every facing in train.car.facings() {
    every band in speeds.bands_up_to(train.car.sway, train.limit_kmh) {
      Envelope.of(train.car, train.track, band, facing) returns _
        and every shape in Envelope.of(train.car, train.track, band, facing).shapes {
          result.has(shape)
        }
    }
  }

  var shapes = List<Polygon>()
  conditions = train.conditions()
  for index, Condition { facing, band } in conditions {
    invariant every done in conditions[..index] {
      Envelope.of(train.car, train.track, done.band, done.facing) returns _
        and every shape in Envelope.of(train.car, train.track, done.band, done.facing).shapes {
          shapes.has(shape)
        }
    }

    shapes.extend(Envelope.of(train.car, train.track, band, facing).shapes)
  }

  shapes
}
