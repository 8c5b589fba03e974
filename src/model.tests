// Compares whole assessments with a plain model, which puts a rigid car in one position at a time.
// It works in floats and millimeters, and calls none of the library's geometry.
import clearance { Finding, assess }
import ./car { Bogies, Car, Corner, Door, Flexibility, Section, Span, Suspension, Sway }
import ./envelope { BodyPoint }
import ./plan { Step }
import ./route { Curve, Location, Meters, Neighbor, Outline, Platform, Route, Structure }
import ./samples {
  coach, curved_track, lengthening, lenient_route, platform_at, rectangle, widening,
}
import ./site { Gap }
import ./track { Side, Tilt, Track }
import ./units { Degrees, Name }

pub type Percent = Int where 0 <= it <= 100
type SignedPercent = Int where -100 <= it <= 100
type CentiSpeed = Int where 0 <= it <= 10_000  // in hundredths of a km/h
pub type Radius = Int where 60 <= it <= 2000
pub type Fittings = List<Fitting> where it.size <= 3
type Place = (F64, F64)

pub data Design {
  reaches: [Percent; 8],  // of the corners, which lie around a star, so it may be concave
  fittings: Fittings,
  front_bogie: Percent,
  roll_center: Percent,
  flexibility: Percent,
  sway: [(Percent, Percent, Percent); 3],  // lateral, vertical and roll, at 0, 50 and 120 km/h
}

// A triangular section on part of the car. It points out from the body in one of eight directions.
pub data Fitting { ends: (Percent, Percent), direction: u8, reach: Percent }

pub table Gauge | mm: Int {
  light         | 762
  cape          | 1067
  standard      | 1435
}

pub data Alignment { gauge: Gauge, curve: (Side, Radius)?, tilt_toward: Side, cant: Percent }

// One of the positions that a section may be in.
data Position {
  speed: CentiSpeed,
  along: Percent,
  lateral: SignedPercent,
  vertical: SignedPercent,
  roll: SignedPercent,
}

// The same in millimeters and degrees. The roll includes the lean.
data Stance { along: F64, lateral: F64, vertical: F64, roll_deg: F64 }

const directions = [(2, 0), (2, 2), (0, 2), (-2, 2), (-2, 0), (-2, -2), (0, -2), (2, -2)]

pub fn Design.car(self) -> Car {
  outline = List.filled_by(8, index => {
    (x, y) = directions[index]
    reach = 300 + 5 * @reaches[index]
    Corner { name: "corner {index}", at: (x * reach, 2000 + y * reach) }
  })

  var sections: List<Section> = [Section { name: "body", from_mm: 0, to_mm: 20_000, outline }]
  for index, fitting in @fittings { sections.push(fitting.section("fitting {index}")) }

  sway = List.filled_by(3, index => {
    (lateral, vertical, roll) = @sway[index]
    Sway {
      speed_kmh: [0, 50, 120][index],
      lateral_mm: lateral,
      vertical_mm: vertical,
      roll_deg: Degrees.units(25 * roll),
    }
  })

  // A bogie near the front is shortened to keep its axles under the car.
  front_mm = 50 * @front_bogie
  wheelbase_mm = if front_mm == 0 { 2100 } else { min(2100, 2 * front_mm) }
  Car {
    ..coach(),
    bogies: Bogies { front_mm, rear_mm: 17_000, wheelbase_mm },
    sections,
    doors: [],
    suspension: Suspension {
      roll_center_mm: 20 * @roll_center,
      flexibility: Flexibility.units(5 * @flexibility),
      max_lean_deg: 4,
    },
    sway,
  }
}

fn Fitting.section(self, name: Str) -> Section {
  (x, y) = directions[Int(@direction) % 8]
  reach = 700 + 2 * @reach
  outline: List<Corner> = [
    Corner { name: "left foot", at: (-10 * y, 2000 + 10 * x) },
    Corner { name: "right foot", at: (10 * y, 2000 - 10 * x) },
    Corner { name: "tip", at: (x * reach, 2000 + y * reach) },
  ]
  Section {
    name,
    from_mm: 199 * min(@ends.0, @ends.1),
    to_mm: 199 * max(@ends.0, @ends.1) + 100,
    outline,
  }
}

pub type Places = List<Percent> where 1 <= it.size <= 3

// A step for a Design's car. Each bit chooses a corner that's off the center line.
pub type Growth = widen(u8) | lengthen(Places)

pub fn Growth.step(self, car: Car) -> Step {
  match self {
    :widen(bits) => {
      var names: List<Name> = ["corner {[0, 1, 3, 4, 5, 7][Int(bits) % 6]}"]
      for bit, corner in [0, 1, 3, 4, 5, 7] {
        if ((bits >> bit) & 1) == 1 { names.push_unique("corner {corner}") }
      }

      corners = car.sections.flat_map(section => section.outline)
      tips = corners.filter(corner => corner.name == "tip")
      if bits >= 128 and tips.all(tip => tip.at.0 != 0) { names.push("tip") }
      widening(names, 10_000)
    }
    :lengthen(places) => lengthening(Set.of(places.map(place => 199 * place)).keys(), 10_000)
  }
}

// A track is straight if its radius is 0, and otherwise may be as tight as 18 m.
pub fn track_of(toward: Side, radius: Percent, cant_mm: Percent) -> Track {
  track = curved_track(toward, 18 + radius * radius, cant_mm)
  if radius == 0 { Track { ..track, bend: none } } else { track }
}

fn Alignment.tilt(self) -> Tilt { Tilt { toward: @tilt_toward, cant_mm: @cant } }

pub fn Alignment.location(self) -> Location {
  curve = @curve.map(((toward, radius)) => Curve { toward, radius_m: Meters.units(radius * 1000) })
  Location { name: "here", speed_kmh: 100, curve, tilt: @tilt() }
}

fn Alignment.finding(self, car: Car, location: Location, traffic: List<Car> = []) -> Finding {
  assess(car, Route { ..lenient_route([location]), gauge_mm: @gauge.mm, traffic }).locations[0]
}

fn rightward(side: Side) -> F64 {
  if side is :right { 1.0 } else { -1.0 }
}

fn share(percent: Int) -> F64 { F64(percent) / 100.0 }

// Clockwise, about the origin.
fn rotated(x: F64, y: F64, angle: F64) -> Place {
  direction = y.atan2(x) - angle
  (x.hypot(y) * direction.cos(), x.hypot(y) * direction.sin())
}

// One car on one track, whose center is `center` from the location's.
data Model { car: Car, line: Alignment, center: (Int, Int) = (0, 0) }

fn Model.tilt(self) -> F64 {
  rightward(@line.tilt_toward) * (F64(@line.cant) / F64(@line.gauge.mm)).asin()
}

// The way that this track turns, which is 1 for the right, and its radius.
fn Model.turn(self) -> (F64, F64)? {
  (toward, radius_m) = try @line.curve
  (rightward(toward), F64(radius_m) * 1000.0 - rightward(toward) * F64(@center.0))
}

// Seen from above, how far the curve's center is to the right of the car's center line, and how far
// a place along the car is from the spot that's abreast of it.
fn Model.from_center(self, toward: F64, radius: F64, along: F64) -> (F64, F64) {
  bogies = @car.bogies
  to_pivot = radius * (F64(bogies.wheelbase_mm) / 2.0 / radius).asin().cos()
  half_spacing = F64(bogies.rear_mm - bogies.front_mm) / 2.0
  to_middle = to_pivot * (half_spacing / to_pivot).asin().cos()
  (toward * to_middle, along - F64(bogies.front_mm) - half_spacing)
}

// How far to the right of the track's center line a place is, if it's `x` to the right of the
// car's.
fn Model.off_track(self, x: F64, along: F64) -> F64 {
  (toward, radius) = @turn() else return x
  (center, ahead) = @from_center(toward, radius, along)
  toward * (radius - (center - x).hypot(ahead))
}

// The other way around: where something beside the track passes through a cross section of the car.
fn Model.off_car(self, x: F64, along: F64) -> F64 {
  (toward, radius) = @turn() else return x
  (center, ahead) = @from_center(toward, radius, along)
  circle = radius - toward * x
  center - toward * circle * (ahead / circle).asin().cos()
}

fn Model.lean_deg(self, speed: Int) -> F64 {
  var unbalanced = @tilt()
  if @turn() is some((toward, radius)) {
    unbalanced -= toward * ((F64(speed) / 360.0).powi(2) * 1000.0 / radius).atan2(9.80665)
  }

  (unbalanced.to_degrees() * F64(@car.suspension.flexibility.units) / 1000.0).clamp(-4.0, 4.0)
}

fn Model.sway(self, speed: Int) -> Sway {
  @car.sway.first_where(row => row.speed_kmh * 100 >= speed) else panic("it reaches 120")
}

fn Model.stance(self, span: Span, position: Position) -> Stance {
  sway = @sway(position.speed)
  Stance {
    along: F64(span.from_mm) + F64(span.to_mm - span.from_mm) * share(position.along),
    lateral: F64(sway.lateral_mm) * share(position.lateral),
    vertical: F64(sway.vertical_mm) * share(position.vertical),
    roll_deg: @lean_deg(position.speed) + F64(sway.roll_deg.units) / 1000.0 * share(position.roll),
  }
}

// Where some spots on the car's drawing are over the rails, measured from the car's center line.
fn Model.posed(self, spots: [(Int, Int)], stance: Stance) -> List<Place> {
  roll_center = F64(@car.suspension.roll_center_mm)
  spots.map(spot => {
    (x, y) = rotated(F64(spot.0), F64(spot.1) - roll_center, stance.roll_deg.to_radians())
    (x + stance.lateral, y + roll_center + stance.vertical)
  })
}

// Where they are at the location. Both bogies are at one height, so the car between them is level,
// however the track tilts.
fn Model.placed(self, spots: [(Int, Int)], stance: Stance) -> List<Place> {
  tilt = @tilt()
  @posed(spots, stance).map(place => {
    (x, y) = rotated(place.0, place.1, tilt)
    (@off_track(x, stance.along) + F64(@center.0), y + F64(@center.1))
  })
}

// Where a place at the location is over the rails, as one cross section of the car passes it.
fn Model.passing(self, place: Place, along: F64) -> Place {
  rotated(@off_car(place.0 - F64(@center.0), along), place.1 - F64(@center.1), -@tilt())
}

fn Model.corners_at(self, section: Section, position: Position) -> List<Place> {
  @placed(section.outline.map(corner => corner.at), @stance(section.span(), position))
}

fn whole(mm: F64) -> Int { mm.round().to_int() else panic("it's finite") }

test "nothing that the body can touch is cleared" (
  design: Design,
  line: Alignment,
  position: Position,
  edge: u8,
  partway: Percent,
) {
  model = Model { car: design.car(), line }
  for section in model.car.sections {
    corners = model.corners_at(section, position)
    start = corners[Int(edge) % corners.size]
    end = corners[(Int(edge) + 1) % corners.size]
    x = whole(start.0 + (end.0 - start.0) * share(partway))
    y = whole(start.1 + (end.1 - start.1) * share(partway))
    speck = Structure { name: "speck", outline: [(x, y), (x + 1, y), (x, y + 1)] }
    found = line.finding(model.car, Location { ..line.location(), structures: [speck] }).verdict
    expect found.gaps[0].gap_mm <= 0
    expect found.grade is :blocked or found.permitted_kmh * 100 < position.speed
  }
}

// This needs no model. Without its springs, a car can't tell a curve from straight track.
test "a curve neither raises nor lowers any part of a car" (design: Design, line: Alignment) {
  var car = design.car()
  car.suspension.flexibility = 0
  structures = [
    Structure { name: "bridge", outline: rectangle(-9000, 5000, 9000, 6000) },
    Structure { name: "ground", outline: rectangle(-9000, -2000, 9000, -1000) },
  ]
  curved = line.finding(car, Location { ..line.location(), structures })
  straight = line.finding(car, Location { ..line.location(), curve: none, structures })
  expect curved.verdict.gaps.map(gap => gap.gap_mm) == straight.verdict.gaps.map(gap => gap.gap_mm)
}

test "two passing cars are never nearer than the gap that's reported" (
  design: Design,
  line: Alignment,
  ours: Position,
  theirs: Position,
  side: Side,
) {
  car = design.car()
  center = (whole(rightward(side) * 4200.0), 0)
  neighbor = Neighbor { name: "other", center, speed_kmh: 100, tilt: none }
  found = line.finding(car, Location { ..line.location(), neighbors: [neighbor] }).verdict
  for a in car.sections.flat_map(section => Model { car, line }.corners_at(section, ours)) {
    for section in car.sections {
      for b in Model { car, line, center }.corners_at(section, theirs) {
        expect F64(found.gaps[0].gap_mm) <= (a.0 - b.0).hypot(a.1 - b.1) + 1e-6
      }
    }
  }
}

fn distance_toward(place: Place, toward: Place) -> F64 { place.0 * toward.0 + place.1 * toward.1 }

// The farthest place that some spots get to in a direction, at one speed. The roll is tried in
// steps of at most a quarter of a degree.
fn Model.farthest_of(self, spots: [(Int, Int)], span: Span, speed: Int, toward: Place) -> Place {
  sway = @sway(speed)
  (across, up) = rotated(toward.0, toward.1, -@tilt())
  middle = (@car.bogies.front_mm + @car.bogies.rear_mm) / 2
  along = [span.from_mm, middle.clamp(span.from_mm, span.to_mm), span.to_mm].max_by(
    along => @off_track(0.0, F64(along)) * toward.0
  ) else panic("there are three")
  places = List.filled_by(21, step => @placed(spots, Stance {
    along: F64(along),
    lateral: F64(if across < 0.0 { -sway.lateral_mm } else { sway.lateral_mm }),
    vertical: F64(if up < 0.0 { -sway.vertical_mm } else { sway.vertical_mm }),
    roll_deg: @lean_deg(speed) + F64(sway.roll_deg.units) / 1000.0 * share(10 * step - 100),
  }))

  farthest_among(places.flat_map(each => each), toward)
}

fn farthest_among(places: [Place], toward: Place) -> Place {
  places.max_by(place => distance_toward(place, toward)) else panic("there's a place")
}

// The same for the whole car.
fn Model.farthest(self, speed: Int, toward: Place) -> Place {
  places = @car.sections.map(section => {
    @farthest_of(section.outline.map(corner => corner.at), section.span(), speed, toward)
  })

  farthest_among(places, toward)
}

// The same, at any speed up to the limit. The lean can carry a corner over the top of its arc
// between two speeds, so each km/h is tried. So is the start of each row, where a new sway meets
// the lean of the row before.
fn Model.farthest_up_to(self, limit_kmh: Int, toward: Place) -> Place {
  var places = List<Place>()
  for kmh in 0..=limit_kmh {
    places.push(@farthest(kmh * 100, toward))
    if kmh < limit_kmh and @car.sway.any(row => row.speed_kmh == kmh) {
      places.push(@farthest(kmh * 100 + 1, toward))
    }
  }

  farthest_among(places, toward)
}

// A tunnel so large that only one of its walls is near. That slopes as a 3-4-5 triangle does, and
// is five times `fifths` from the track's center.
fn bore(side: Side, fifths: Int) -> Structure {
  outline: Outline = [(fifths, 3000), (fifths, -3000), (-3000, -3000), (-3000, 3000)].map(
    ((out, across)) => ((4 * out - 3 * across) * whole(rightward(side)), 3 * out + 4 * across)
  )
  Structure { name: "bore", outline }
}

test "a tunnel wall is cleared up to the permitted speed, and no faster" (
  design: Design,
  line: Alignment,
  side: Side,
  room: Percent,
) {
  model = Model { car: design.car(), line }
  toward = (0.8 * rightward(side), 0.6)
  fifths = whole(distance_toward(model.farthest(0, toward), toward) / 5.0) + room / 2
  wall = F64(5 * fifths)
  location = Location { ..line.location(), tunnels: [bore(side, fifths)] }
  found = line.finding(model.car, location).verdict

  for speed in [0, 1, 25, 50, 51, 75, 100, found.permitted_kmh] {
    gap = wall - distance_toward(model.farthest(speed * 100, toward), toward)
    expect F64(found.gaps[0].gap_mm) <= gap + 1e-6
    if found.grade is not :blocked and speed <= found.permitted_kmh { expect gap >= 50.0 - 1e-6 }
  }

  // The library is cautious by a fraction of a millimeter, and no more.
  expect wall - distance_toward(model.farthest_up_to(100, toward), toward)
    < F64(found.gaps[0].gap_mm) + 1.5
  if found.grade is not :clear {
    expect wall - distance_toward(model.farthest_up_to(found.permitted_kmh + 1, toward), toward)
      < 50.5
  }
}

// The next track is raised or lowered to bring the two cars' nearest places level, so that the gap
// is just the width between them.
test "the gap to a passing train is for its own build, speed, tilt and height" (
  designs: (Design, Design),
  line: Alignment,
  own_tilt: (Side, Percent)?,
  side: Side,
  speeds: (Percent, Percent),
) {
  (our_kmh, their_kmh) = (max(speeds.0, 1), speeds.1)
  ours = Model { car: designs.0.car(), line }
  (tilt_toward, cant) = own_tilt else (line.tilt_toward, line.cant)
  x = whole(rightward(side) * 8000.0)
  theirs = Model {
    car: designs.1.car(),
    line: Alignment { ..line, tilt_toward, cant },
    center: (x, 0),
  }

  our_place = ours.farthest_up_to(our_kmh, (rightward(side), 0.0))
  their_place = theirs.farthest_up_to(their_kmh, (-rightward(side), 0.0))
  neighbor = Neighbor {
    name: "other",
    center: (x, whole(our_place.1 - their_place.1)),
    speed_kmh: their_kmh,
    tilt: own_tilt.map(_ => theirs.line.tilt()),
  }

  location = Location { ..line.location(), speed_kmh: our_kmh, neighbors: [neighbor] }
  found = F64(line.finding(ours.car, location, [theirs.car]).verdict.gaps[1].gap_mm)

  // Each of the two cars is widened by a fraction of a millimeter.
  width = (their_place.0 - our_place.0).abs()
  expect width - 2.0 < found <= width + 0.001
}

// Every body that's generated holds a sill like this.
data Doorway { from: Percent, half_width: Percent, height: Percent }

fn Doorway.door(self, name: Str) -> Door {
  Door {
    name,
    from_mm: 185 * @from,
    to_mm: 185 * @from + 1500,
    half_width_mm: 600 - @half_width,
    height_mm: 1400 + 12 * @height,
  }
}

// The limit is near one of the gaps, so that there are doors on both sides of it.
test "a door is reported if a stopped car can leave too wide a gap at it" (
  design: Design,
  doorways: [Doorway; 3],
  line: Alignment,
  slack: SignedPercent,
) {
  doors = List.filled_by(3, index => doorways[index].door("door {index}"))
  model = Model { car: Car { ..design.car(), doors }, line }
  var platforms = List<Platform>(), widest = List<(Text, Text, F64)>()
  for side in Side.all {
    platforms.push(Platform { ..platform_at(whole(rightward(side)) * 3000), name: side.name })
    for door in doors {
      sill = (whole(rightward(side)) * door.half_width_mm, door.height_mm)
      away = model.farthest_of([sill], door.span(), 0, (-rightward(side), 0.0))
      widest.push((side.name, door.name, 3000.0 - away.0 * rightward(side)))
    }
  }

  var route = Route {
    ..lenient_route([Location { ..line.location(), platforms }]),
    gauge_mm: line.gauge.mm,
  }

  limit = whole(widest[0].2) + slack
  route.limits.max_platform_gap_mm = limit
  reported = assess(model.car, route).locations[0].excessive_platform_gaps
  for (platform, door, gap) in widest {
    match reported.first_where(each => each.platform == platform and each.door == door) {
      some(found) => expect gap - 1.001 < F64(found.gap_mm) < gap + 0.25 and found.gap_mm > limit
      none => expect gap < F64(limit) + 1.001
    }
  }
}

fn Model.section_of(self, point: BodyPoint) -> Section {
  @car.sections.first_where(section => section.name == point.section) else panic("it's the car's")
}

fn as_place(spot: (Int, Int)) -> Place { (F64(spot.0), F64(spot.1)) }

fn apart(a: Place, b: Place) -> F64 { (a.0 - b.0).hypot(a.1 - b.1) }

fn between(start: Place, end: Place, fraction: F64) -> Place {
  (start.0 + (end.0 - start.0) * fraction, start.1 + (end.1 - start.1) * fraction)
}

fn edges(corners: [Place]) -> List<(Place, Place)> {
  List.filled_by(corners.size, index => (corners[index], corners[(index + 1) % corners.size]))
}

fn distance_to_edge(place: Place, start: Place, end: Place) -> F64 {
  run = (end.0 - start.0, end.1 - start.1)
  ahead = distance_toward((place.0 - start.0, place.1 - start.1), run)
  apart(place, between(start, end, (ahead / distance_toward(run, run)).clamp(0.0, 1.0)))
}

// The outline turns once around a place that's inside it.
fn surrounds(corners: [Place], place: Place) -> Bool {
  var turned = 0.0
  for (start, end) in edges(corners) {
    (x, y) = rotated(end.0 - place.0, end.1 - place.1, (start.1 - place.1).atan2(start.0 - place.0))
    turned += y.atan2(x)
  }

  turned.abs() > 3.0
}

// The point is on its section's outline, and the words that describe it are true.
fn Model.expect_on_body(self, point: BodyPoint) {
  section = @section_of(point)
  at = as_place(point.at)
  corners = section.outline.map(corner => as_place(corner.at))
  expect edges(corners).any(((start, end)) => distance_to_edge(at, start, end) < 0.71)
  named = section.outline.first_where(corner => corner.name == point.nearest_corner)
    else panic("it's the section's")
  expect corners.all(corner => apart(at, as_place(named.at)) < apart(at, corner) + 1.5)

  expect section.from_mm <= point.from_front_mm <= section.to_mm
  match point.part {
    :front_end => expect point.from_front_mm == 0
    :middle => expect 2 * point.from_front_mm == @car.bogies.front_mm + @car.bogies.rear_mm
    :rear_end => expect point.from_front_mm == @car.length_mm
    :between => {}
  }
}

// The stances of a gap's body point at the gap's speeds, without any shift or bounce. The roll goes
// from least to most in this many steps.
fn Model.rolling_stances(self, gap: Gap, steps: Int) -> List<Stance> {
  (slow, fast) = (@lean_deg(gap.from_kmh * 100), @lean_deg(gap.to_kmh * 100))
  roll_deg = F64(@sway(gap.to_kmh * 100).roll_deg.units) / 1000.0
  (least, most) = (min(slow, fast) - roll_deg, max(slow, fast) + roll_deg)
  List.filled_by(steps + 1, step => Stance {
    along: F64(gap.body_point.from_front_mm),
    lateral: 0.0,
    vertical: 0.0,
    roll_deg: least + (most - least) * F64(step) / F64(steps),
  })
}

// How near a gap's body point can get to a place. At each roll, the sway takes it all it can of the
// rest of the way.
fn Model.nearest_approach(self, gap: Gap, place: Place) -> F64 {
  sway = @sway(gap.to_kmh * 100)
  (across, up) = (F64(sway.lateral_mm), F64(sway.vertical_mm))
  target = @passing(place, F64(gap.body_point.from_front_mm))
  var least = F64.infinity()
  for stance in @rolling_stances(gap, 1000) {
    (x, y) = @posed([gap.body_point.at], stance)[0]
    swayed = Stance {
      ..stance,
      lateral: (target.0 - x).clamp(-across, across),
      vertical: (target.1 - y).clamp(-up, up),
    }

    least = min(least, apart(@placed([gap.body_point.at], swayed)[0], place))
  }

  least
}

// The same stances, at each of the four extremes of shift and bounce.
fn Model.swaying_stances(self, gap: Gap, steps: Int) -> List<Stance> {
  sway = @sway(gap.to_kmh * 100)
  @rolling_stances(gap, steps)
    .flat_map(stance => [(-1, -1), (-1, 1), (1, -1), (1, 1)].map(((x, y)) => Stance {
      ..stance,
      lateral: F64(x * sway.lateral_mm),
      vertical: F64(y * sway.vertical_mm),
    }))
}

// Whether the cross section at a gap's body point can run into a place. It does if it surrounds it,
// or if the sway can carry an edge across it.
fn Model.can_hit(self, gap: Gap, place: Place) -> Bool {
  sway = @sway(gap.to_kmh * 100)
  across = F64(sway.lateral_mm) + body_point_tolerance
  up = F64(sway.vertical_mm) + body_point_tolerance
  spots: List<(Int, Int)> = @section_of(gap.body_point).outline.map(corner => corner.at)
  target = @passing(place, F64(gap.body_point.from_front_mm))
  @rolling_stances(gap, 1000).any(stance => {
    corners = @posed(spots, stance).map(((x, y)) => (x - target.0, y - target.1))
    surrounds(corners, (0.0, 0.0)) or edges(corners).any(((start, end)) => {
      (x, y) = between(start, end, 0.5)
      (run, rise) = (end.0 - x, end.1 - y)
      x.abs() <= across + run.abs()
        and y.abs() <= up + rise.abs()
        and (x * rise - y * run).abs() <= across * rise.abs() + up * run.abs()
    })
  })
}

fn reported_gaps(finding: Finding) -> List<Gap> {
  finding.verdict.gaps + [finding.verdict.responsible else panic("there's an obstacle")]
}

// The gap and the point are both rounded, and the outline is widened by a fraction of a millimeter.
const body_point_tolerance = 3.0

test "a body point can come as near to a speck as its gap says" (
  design: Design,
  line: Alignment,
  position: Position,
  edge: u8,
  partway: Percent,
  offset: (SignedPercent, SignedPercent),
) {
  model = Model { car: design.car(), line }
  for section in model.car.sections {
    (start, end) = edges(model.corners_at(section, position))[Int(edge) % section.outline.size]
    near = between(start, end, share(partway))
    (x, y) = (whole(near.0) + 3 * offset.0, whole(near.1) + 3 * offset.1)
    speck = Structure { name: "speck", outline: [(x, y), (x + 1, y), (x, y + 1)] }
    found = line.finding(model.car, Location { ..line.location(), structures: [speck] })
    for gap in reported_gaps(found) {
      model.expect_on_body(gap.body_point)
      approach = speck.outline.map(spot => model.nearest_approach(gap, as_place(spot))).min()
        else panic("it has corners")
      expect approach < F64(gap.gap_mm.abs()) + body_point_tolerance
      if gap.gap_mm < 0 { expect model.can_hit(gap, as_place((x, y))) }
    }
  }
}

test "a body point can come as near to a tunnel wall as its gap says" (
  design: Design,
  line: Alignment,
  side: Side,
  room: SignedPercent,
) {
  expect_body_point_reaches_wall(design, line, side, room)
}

// Here the wall is as deep inside the swept area as the corner is inside the wall.
test "a corner that's rolled into a wall is named, and not a place that only grazes it" {
  design = Design {
    reaches: [0, 0, 0, 8, 80, 0, 0, 0],
    fittings: [],
    front_bogie: 0,
    roll_center: 47,
    flexibility: 0,
    sway: [(39, 19, 41), (0, 0, 0), (0, 0, 0)],
  }

  line = Alignment { gauge: :cape, curve: none, tilt_toward: :left, cant: 1 }
  expect_body_point_reaches_wall(design, line, :left, -1)
}

fn expect_body_point_reaches_wall(design: Design, line: Alignment, side: Side, room: Int) {
  model = Model { car: design.car(), line }
  toward = (0.8 * rightward(side), 0.6)
  fifths = whole(distance_toward(model.farthest(0, toward), toward) / 5.0) + room
  location = Location { ..line.location(), tunnels: [bore(side, fifths)] }
  for gap in reported_gaps(line.finding(model.car, location)) {
    model.expect_on_body(gap.body_point)
    places =
      model.swaying_stances(gap, 100).flat_map(stance => model.placed([gap.body_point.at], stance))
    approach = F64(5 * fifths) - distance_toward(farthest_among(places, toward), toward)
    expect approach < F64(gap.gap_mm) + body_point_tolerance
  }
}

// The drawing of a car that's been turned around: its rear is now its front, and its left its
// right.
fn end_for_end(car: Car) -> Car {
  length = car.length_mm
  Car {
    ..car,
    bogies: Bogies {
      ..car.bogies,
      front_mm: length - car.bogies.rear_mm,
      rear_mm: length - car.bogies.front_mm,
    },
    sections: car.sections.map(section => Section {
      name: section.name,
      from_mm: length - section.to_mm,
      to_mm: length - section.from_mm,
      outline: section.outline.map(corner => Corner { ..corner, at: (-corner.at.0, corner.at.1) }),
    }),
    doors: car.doors.map(door => Door {
      ..door,
      from_mm: length - door.to_mm,
      to_mm: length - door.from_mm,
    }),
  }
}

// A car that can't turn, for each way that this one may face. The first is as it's drawn.
fn drawings(car: Car) -> List<Car> {
  drawn = Car { ..car, may_turn: false }
  if car.may_turn { [drawn, end_for_end(drawn)] } else { [drawn] }
}

fn least_of(numbers: [Int]) -> Int { numbers.min() else panic("there's a number") }

// The tunnel is just clear of the stopped car, so that there are restrictions too.
test "a car that may turn gets the worst of all the ways that it and a passing car may face" (
  designs: (Design, Design),
  may_turn: (Bool, Bool),
  doorway: Doorway,
  line: Alignment,
  side: Side,
  room: (Percent, Percent),
) {
  ours = Car { ..designs.0.car(), doors: [doorway.door("door")], may_turn: may_turn.0 }
  theirs = Car { ..designs.1.car(), may_turn: may_turn.1 }
  toward = (0.8 * rightward(side), 0.6)
  reach = farthest_among(drawings(ours).map(car => Model { car, line }.farthest(0, toward)), toward)
  center = (-whole(rightward(side)) * (5500 - 25 * room.1), 0)
  location = Location {
    ..line.location(),
    tunnels: [bore(side, whole(distance_toward(reach, toward) / 5.0) + room.0 / 2)],
    platforms: [platform_at(whole(rightward(side)) * 2000)],
    neighbors: [Neighbor { name: "other", center, speed_kmh: 100, tilt: none }],
  }

  found = line.finding(ours, location, [theirs])
  runs = drawings(ours).map(car => line.finding(car, location, drawings(ours) + drawings(theirs)))
  expect found.verdict.permitted_kmh == least_of(runs.map(run => run.verdict.permitted_kmh))
  expect runs.all(run => found.verdict.grade.severity >= run.verdict.grade.severity)
  expect runs.all(run => found.excessive_platform_gaps == run.excessive_platform_gaps)

  // Where each obstacle's gaps are in a run: the tunnel, the platform, our own kind and theirs.
  first_of_theirs = 3 + drawings(ours).size
  ranges = [(0, 1), (1, 2), (2, first_of_theirs), (first_of_theirs, runs[0].verdict.gaps.size)]
  expect found.verdict.gaps.size == ranges.size
  for index, gap in found.verdict.gaps {
    (start, end) = ranges[index]
    each_way = runs.map(run => least_of(run.verdict.gaps[start..end].map(other => other.gap_mm)))
    expect gap.gap_mm == least_of(each_way)
    expect gap.body_point.turned == (gap.gap_mm < each_way[0])
    Model { car: ours, line }.expect_on_body(gap.body_point)
  }

  // Against something fixed, it's the same place on the body as in the run that had that gap.
  for index, gap in found.verdict.gaps[..2] {
    point = gap.body_point
    if not point.turned {
      expect gap == runs[0].verdict.gaps[index]
      continue
    }

    other = runs[1].verdict.gaps[index].body_point
    expect point.section == other.section
    expect (point.at.0 + other.at.0).abs() <= 1 and point.at.1 == other.at.1

    // Places that are equally far from the middle are equally near, and either may be named.
    middle = (ours.bogies.front_mm + ours.bogies.rear_mm) / 2
    from_middle = (ours.length_mm - other.from_front_mm - middle).abs()
    expect ((point.from_front_mm - middle).abs() - from_middle).abs() <= 1
  }
}
