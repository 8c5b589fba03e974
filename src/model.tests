// Compares whole assessments with a plain model, which puts the car in one position at a time. It
// works in floats and millimeters, and calls none of the library's geometry.
import ./car { Bogies, Car, Corner, Flexibility, Section, Suspension, Sway }
import ./clearance { assess }
import ./grading { Verdict }
import ./route { Curve, Location, Meters, Neighbor, Outline, Structure }
import ./samples { box_car, route_of }
import ./track { Side, Tilt }
import ./units { Degrees }

type Percent = Int where 0 <= it <= 100
type SignedPercent = Int where -100 <= it <= 100
type CentiSpeed = Int where 0 <= it <= 10_000  // in hundredths of a km/h
type Radius = Int where 60 <= it <= 2000

data Design {
  reaches: [Percent; 8],  // of the corners, which lie around a star, so it may be concave
  front_bogie: Percent,
  roll_center: Percent,
  flexibility: Percent,
  sway: [(Percent, Percent, Percent); 3],  // lateral, vertical and roll, at 0, 50 and 120 km/h
}

data Alignment { curve: (Side, Radius)?, tilt_toward: Side, cant: Percent }

// One of the positions that a car may be in.
data Position {
  speed: CentiSpeed,
  along: Percent,
  lateral: SignedPercent,
  vertical: SignedPercent,
  roll: SignedPercent,
}

fn Design.car(self) -> Car {
  directions = [(2, 0), (2, 2), (0, 2), (-2, 2), (-2, 0), (-2, -2), (0, -2), (2, -2)]
  outline = List.filled_by(8, index => {
    (x, y) = directions[index]
    reach = 300 + 5 * @reaches[index]
    Corner { name: "corner {index}", at: (x * reach, 2000 + y * reach) }
  })

  sway = List.filled_by(3, index => {
    (lateral, vertical, roll) = @sway[index]
    Sway {
      speed_kmh: [0, 50, 120][index],
      lateral_mm: lateral,
      vertical_mm: vertical,
      roll_deg: Degrees.units(25 * roll),
    }
  })

  // A bogie near the front is shortened to keep its axles under the car.
  front_mm = 50 * @front_bogie
  wheelbase_mm = if front_mm == 0 { 2100 } else { min(2100, 2 * front_mm) }
  Car {
    ..box_car(),
    bogies: Bogies { front_mm, rear_mm: 17_000, wheelbase_mm },
    sections: [Section { name: "body", from_mm: 0, to_mm: 20_000, outline }],
    doors: [],
    suspension: Suspension {
      roll_center_mm: 20 * @roll_center,
      flexibility: Flexibility.units(5 * @flexibility),
      max_lean_deg: 4,
    },
    sway,
  }
}

fn Alignment.location(self) -> Location {
  curve = @curve.map(((toward, radius)) => Curve { toward, radius_m: Meters.units(radius * 1000) })
  Location {
    name: "here",
    speed_kmh: 100,
    curve,
    tilt: Tilt { toward: @tilt_toward, cant_mm: @cant },
  }
}

fn verdict(car: Car, location: Location) -> Verdict {
  assess(car, route_of([location])).locations[0].verdict
}

fn rightward(side: Side) -> F64 {
  if side is :right { 1.0 } else { -1.0 }
}

fn share(percent: Int) -> F64 { F64(percent) / 100.0 }

// Clockwise, about the origin.
fn rotated(x: F64, y: F64, angle: F64) -> (F64, F64) {
  direction = y.atan2(x) - angle
  (x.hypot(y) * direction.cos(), x.hypot(y) * direction.sin())
}

// Where the body's corners are, on a track whose center is `track_x` to the right.
fn corners_at(
  car: Car,
  line: Alignment,
  position: Position,
  track_x: F64 = 0.0,
) -> List<(F64, F64)> {
  sway =
    car.sway.first_where(row => row.speed_kmh * 100 >= position.speed) else panic("it reaches 120")
  tilt = rightward(line.tilt_toward) * (F64(line.cant) / 1067.0).asin()
  var shift = F64(sway.lateral_mm) * share(position.lateral), unbalanced = tilt
  if line.curve is some((toward, radius_m)) {
    radius = F64(radius_m) * 1000.0 - rightward(toward) * track_x
    to_pivot = radius * (F64(car.bogies.wheelbase_mm) / 2.0 / radius).asin().cos()
    half_spacing = F64(car.bogies.rear_mm - car.bogies.front_mm) / 2.0
    to_middle = to_pivot * (half_spacing / to_pivot).asin().cos()
    from_middle =
      F64(car.length_mm) * share(position.along) - F64(car.bogies.front_mm) - half_spacing
    shift += rightward(toward) * (radius - to_middle.hypot(from_middle))
    unbalanced -= rightward(toward)
      * ((F64(position.speed) / 360.0).powi(2) * 1000.0 / radius).atan2(9.80665)
  }

  lean_deg =
    (unbalanced.to_degrees() * F64(car.suspension.flexibility.units) / 1000.0).clamp(-4.0, 4.0)
  roll = (lean_deg + F64(sway.roll_deg.units) / 1000.0 * share(position.roll)).to_radians()
  center = F64(car.suspension.roll_center_mm)
  car.sections[0].outline.map(corner => {
    (x, y) = rotated(F64(corner.at.0), F64(corner.at.1) - center, roll)
    (tilted_x, tilted_y) =
      rotated(x + shift, y + center + F64(sway.vertical_mm) * share(position.vertical), tilt)
    (tilted_x + track_x, tilted_y)
  })
}

fn whole(mm: F64) -> Int { mm.round().to_int() else panic("it's finite") }

test "nothing that the body can touch is cleared" (
  design: Design,
  line: Alignment,
  position: Position,
  edge: u8,
  partway: Percent,
) {
  corners = corners_at(design.car(), line, position)
  start = corners[Int(edge) % 8]
  end = corners[(Int(edge) + 1) % 8]
  x = whole(start.0 + (end.0 - start.0) * share(partway))
  y = whole(start.1 + (end.1 - start.1) * share(partway))
  speck = Structure { name: "speck", outline: [(x, y), (x + 1, y), (x, y + 1)] }
  found = verdict(design.car(), Location { ..line.location(), structures: [speck] })
  expect found.gaps[0].gap_mm <= 0
  expect found.grade is :blocked or found.permitted_kmh * 100 < position.speed
}

test "two passing cars are never nearer than the gap that's reported" (
  design: Design,
  line: Alignment,
  ours: Position,
  theirs: Position,
  side: Side,
) {
  x = whole(rightward(side) * 4200.0)
  neighbor = Neighbor { name: "other", center: (x, 0), speed_kmh: 100, tilt: none }
  found = verdict(design.car(), Location { ..line.location(), neighbors: [neighbor] })
  for a in corners_at(design.car(), line, ours) {
    for b in corners_at(design.car(), line, theirs, F64(x)) {
      expect F64(found.gaps[0].gap_mm) <= (a.0 - b.0).hypot(a.1 - b.1) + 1e-6
    }
  }
}

// How far any corner gets in a direction at one speed. The roll is tried in steps of at most a
// quarter of a degree, and the middle is at the nearest 1% of the length.
fn reach(car: Car, line: Alignment, speed: CentiSpeed, toward: (F64, F64)) -> F64 {
  var farthest = -F64.infinity()
  for along in [0, (car.bogies.front_mm + car.bogies.rear_mm + 200) / 400, 100] {
    for (lateral, vertical) in [(-100, -100), (-100, 100), (100, -100), (100, 100)] {
      for roll in -100..=100 by 10 {
        for (x, y) in corners_at(car, line, Position { speed, along, lateral, vertical, roll }) {
          farthest = max(farthest, x * toward.0 + y * toward.1)
        }
      }
    }
  }

  farthest
}

// The same, at any speed up to the limit. The lean can carry a corner over the top of its arc
// between two speeds, so each km/h is tried. So is the start of each row, where a new sway meets
// the lean of the row before.
fn reach_up_to(car: Car, line: Alignment, limit: Percent, toward: (F64, F64)) -> F64 {
  var farthest = -F64.infinity()
  for kmh in 0..=limit {
    farthest = max(farthest, reach(car, line, kmh * 100, toward))
    if kmh < limit and car.sway.any(row => row.speed_kmh == kmh) {
      farthest = max(farthest, reach(car, line, kmh * 100 + 1, toward))
    }
  }

  farthest
}

// The tunnel is so large that only one of its walls is near. That slopes as a 3-4-5 triangle does.
test "a tunnel wall is cleared up to the permitted speed, and no faster" (
  design: Design,
  line: Alignment,
  side: Side,
  room: Percent,
) {
  car = design.car()
  toward = (0.8 * rightward(side), 0.6)
  fifths = whole(reach(car, line, 0, toward) / 5.0) + room / 2
  wall = F64(5 * fifths)
  outline: Outline = [(fifths, 3000), (fifths, -3000), (-3000, -3000), (-3000, 3000)].map(
    ((out, across)) => ((4 * out - 3 * across) * whole(rightward(side)), 3 * out + 4 * across)
  )
  found =
    verdict(car, Location { ..line.location(), tunnels: [Structure { name: "bore", outline }] })

  for speed in [0, 1, 25, 50, 51, 75, 100, found.permitted_kmh] {
    gap = wall - reach(car, line, speed * 100, toward)
    expect F64(found.gaps[0].gap_mm) <= gap + 1e-6
    if found.grade is not :blocked and speed <= found.permitted_kmh { expect gap >= 50.0 - 1e-6 }
  }

  // The library is cautious by a fraction of a millimeter, and no more.
  expect wall - reach_up_to(car, line, 100, toward) < F64(found.gaps[0].gap_mm) + 1.5
  if found.grade is not :clear {
    expect wall - reach_up_to(car, line, found.permitted_kmh + 1, toward) < 50.5
  }
}
