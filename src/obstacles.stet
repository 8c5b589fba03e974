// What a car has to clear at a location, and the gap that each thing needs.
import ./car { Car }
import ./envelope { Envelope }
import ./gap { Solid }
import ./polygon { Polygon }
import ./route { Limits, Location, Margin, Neighbor, Outline, Route }
import ./speeds
import ./train { CantTooSteep, Condition, CurveTooTight, Train }
import ./units { Name, to_point }

pub data Obstacle { name: Name, kind: Kind, required_mm: Margin, solids: List<Solid> }

pub type Kind = tunnel | structure | platform | train

// Something that stands still, by its index in one of the location's lists.
pub type Fixture = tunnel(Size) | structure(Size) | platform(Size)

// One kind of car on one neighboring track, by their indexes in the route's traffic and the
// location's neighbors. `traffic` is none for the proposed car's own kind.
pub data Meeting { neighbor: Size, traffic: Size? }

pub fn fixtures_at(location: Location) -> List<Fixture> {
  List.filled_by(location.tunnels.size, index => Fixture.tunnel(index))
    + List.filled_by(location.structures.size, index => Fixture.structure(index))
    + List.filled_by(location.platforms.size, index => Fixture.platform(index))
}

// The proposed car will meet others of its own kind, as well as today's traffic.
pub fn meetings_at(route: Route, location: Location) -> List<Meeting> {
  var meetings = List<Meeting>()
  for neighbor in 0..location.neighbors.size {
    meetings.push(Meeting { neighbor, traffic: none })
    for traffic in 0..route.traffic.size { meetings.push(Meeting { neighbor, traffic }) }
  }

  meetings
}

pub fn Fixture.obstacle(self, route: Route, location: Location) -> Obstacle {
  match self {
    :tunnel(index) => {
      tunnel = location.tunnels[index]
      fixed(tunnel.name, :tunnel, route.limits.structure_mm, tunnel.outline)
    }
    :structure(index) => {
      structure = location.structures[index]
      fixed(structure.name, :structure, route.limits.structure_mm, structure.outline)
    }
    :platform(index) => {
      platform = location.platforms[index]
      fixed(platform.name, :platform, route.limits.platform_mm, platform.outline)
    }
  }
}

pub fn Meeting.obstacle(self, proposed: Car, route: Route, location: Location) -> Obstacle
    fails CurveTooTight | CantTooSteep {
  passing(@car(proposed, route), route, location, location.neighbors[@neighbor])
}

pub fn Meeting.train(self, proposed: Car, route: Route, location: Location) -> Train
    fails CurveTooTight | CantTooSteep {
  Train.on_neighbor(@car(proposed, route), route, location, location.neighbors[@neighbor])
}

fn Meeting.car(self, proposed: Car, route: Route) -> read Car {
  if @traffic is some(index) { route.traffic[index] } else { proposed }
}

pub fn fixed(name: Name, kind: Kind, required_mm: Margin, outline: Outline) -> Obstacle {
  claim result.name == name, result.kind == kind, result.required_mm == required_mm
  claim result.solids.size == 1, result.solids[0].is_opening == (kind is :tunnel)
  claim result.solids[0].outline.corners.size == outline.size
  claim every index, corner in result.solids[0].outline.corners {
    corner.x == outline[index].0 * 1000 and corner.y == outline[index].1 * 1000
  }

  solid = Solid { outline: Polygon(outline.map(to_point)), is_opening: kind is :tunnel }
  Obstacle { name, kind, required_mm, solids: [solid] }
}

pub fn passing(car: Car, route: Route, location: Location, neighbor: Neighbor) -> Obstacle
    fails CurveTooTight | CantTooSteep {
  claim if succeeds {
    result.kind is :train and result.required_mm == route.limits.passing_mm
  }

  claim if succeeds {
    result.solids
      == room_for(Train.on_neighbor(car, route, location, neighbor))
        .map(outline => Solid { outline })
  }

  train = Train.on_neighbor(car, route, location, neighbor)
  moving("{car.name} on {neighbor.name}", route.limits, room_for(train))
}

// A passing train that takes up these shapes.
pub fn moving(take name: Name, limits: Limits, take shapes: List<Polygon>) -> Obstacle {
  var solids = List<Solid>()
  for outline in take shapes { solids.push(Solid { outline }) }
  Obstacle { name, kind: :train, required_mm: limits.passing_mm, solids }
}

// All the room that a train can take, whichever way it may face and at any of its speeds.
fn room_for(train: Train) -> List<Polygon> {
  claim every facing in train.car.facings() {
    every band in speeds.bands_up_to(train.car.sway, train.limit_kmh) {
      Envelope.of(train.car, train.track, band, facing) returns _
        and every shape in Envelope.of(train.car, train.track, band, facing).shapes {
          result.has(shape)
        }
    }
  }

  var shapes = List<Polygon>()
  for Condition { facing, band } in train.conditions() {
    shapes.extend(Envelope.of(train.car, train.track, band, facing).shapes)
  }

  shapes
}
