import ./src/car { Bogies, Corner, Door, Section, Suspension, Sway }
import ./src/model { Design, Percent }
import ./src/route { Curve, Neighbor, Platform, Structure }
import ./src/samples {
  beside_wall, box, coach, lenient_route, rectangle, sideways, strict_route, swaying_coach,
}
import ./src/track { Tilt }

// A wall that gives the swaying coach each grade.
table wall_for(grade: Grade) -> Int {
  :clear            => 1600
  :speed_restricted => 1560
  :blocked          => 1500
}

test "a route has its worst location's grade, wherever that is" (first: Grade, rest: List<Grade>) {
  grades = [first] + rest
  found = assess(swaying_coach(), lenient_route(grades.map(grade => beside_wall(wall_for(grade)))))
  expect found.locations.map(finding => finding.verdict.grade) == grades
  expect (found.grade is :blocked) == grades.has(:blocked)
  expect (found.grade is :clear) == grades.all(grade => grade is :clear)
}

test "a location is judged at its line speed, or the car's top speed if that's lower" {
  route = lenient_route([60, 61, 300].map(speed_kmh => Location { ..beside_wall(1560), speed_kmh }))
  verdicts = assess(swaying_coach(), route).locations.map(finding => finding.verdict)
  expect verdicts.map(verdict => (verdict.wanted_kmh, verdict.grade))
    == [(60, :clear), (61, :speed_restricted), (120, :speed_restricted)]
}

fn leaning_box() -> Car {
  Car {
    ..box(),
    suspension: Suspension { roll_center_mm: 600, flexibility: 0.3, max_lean_deg: 3 },
    sway: [sideways(0, 0), Sway { ..sideways(100, 50), roll_deg: 0.4 }],
  }
}

const wide_car: Str = embed "examples/wide-car.json"

fn left_curve(radius_m: Meters, cant_mm: Int) -> Location {
  Location {
    name: "bend",
    speed_kmh: 100,
    curve: Curve { toward: :left, radius_m },
    tilt: Tilt { toward: :left, cant_mm },
  }
}

// The different grades at the car's speeds, with a wall on the left whose face is at x.
fn grades_beside(car: Car, location: Location, x: Int) -> List<Grade> {
  structures = [Structure { name: "wall", outline: rectangle(x - 500, 0, x, 5000) }]
  route = strict_route(List.filled_by(car.top_speed_kmh, index => Location {
    ..location,
    speed_kmh: index + 1,
    structures,
  }))

  Set.of(assess(car, route).locations.map(finding => finding.verdict.grade)).keys()
}

test "every speed agrees about a wall that leaves under a millimeter to spare" {
  (car, location, x) = each(
    (leaning_box(), left_curve(1100, 59), -1838),
    (read_car(wide_car), left_curve(350, 26), -1781),
  )
  expect grades_beside(car, location, x + 1) == [:blocked]
  expect grades_beside(car, location, x - 1) == [:clear]
  grades = grades_beside(car, location, x)
  expect grades == [:clear] or grades == [:blocked]
}

test "slowing the next track never lowers the permitted speed" {
  route = strict_route(List.filled_by(100, index => Location {
    ..left_curve(410, 56),
    neighbors: [Neighbor { name: "up", center: (3380, 0), speed_kmh: 100 - index, tilt: none }],
  }))

  verdicts = assess(leaning_box(), route).locations.map(finding => finding.verdict)
  expect verdicts.map(verdict => verdict.permitted_kmh).is_sorted()
  expect verdicts.map(verdict => -verdict.grade.severity).is_sorted()
}

// A gap that reads 1 mm less would change the grade under some limit. That's seldom so of any one
// obstacle, so there are posts all around the car.
test "lowering any speed never narrows a gap, or gives a worse grade" (
  design: Design,
  bend: (Side, Percent, Percent),
  side: Side,
  speeds: (Percent, Percent),
  too_much: Bool,
) {
  set_time_limit(120s)

  // It leans, and all its speeds share one row, so that no other row hides what that one does.
  var car = Design { ..design, flexibility: 50 + design.flexibility / 2 }.car()
  car.sway = [sideways(0, 0), car.sway[2]]
  posts = List.filled_by(32, index => {
    (x, y) = (if index % 2 == 0 { -2800 } else { 2800 }, 150 * index)
    Structure { name: "post", outline: rectangle(x, y, x + 10, y + 10) }
  })

  center = (side.sign * 5600, 0)
  location = Location {
    name: "bend",
    speed_kmh: 120 - speeds.0,
    curve: Curve { toward: bend.0, radius_m: Meters.units(200_000 + 20_000 * bend.1) },
    tilt: Tilt { toward: bend.0, cant_mm: bend.2 },
    structures: posts,
    neighbors: [Neighbor { name: "up", center, speed_kmh: 120 - speeds.1, tilt: none }],
  }

  // The limits leave nothing to spare at full speed, or ask 1 mm too much.
  var route = strict_route([location])
  gaps = assess(car, route).locations[0].verdict.gaps.map(gap => gap.gap_mm)
  nearest_post = gaps[..posts.size].min() else panic("there are posts")
  route.limits.structure_mm = max(1, nearest_post + if too_much { 1 } else { 0 })
  route.limits.passing_mm = max(1, gaps[posts.size])
  permitted = verdict_no_nearer(car, route, gaps).permitted_kmh
  for thirds in 1..=3 {
    var slower = copy route
    slower.locations[0].neighbors[0].speed_kmh = (119 - speeds.1) * thirds / 3
    expect verdict_no_nearer(car, slower, gaps).permitted_kmh >= permitted

    speed_kmh = permitted * thirds / 3
    if speed_kmh == 0 { continue }
    slower.locations[0] = Location { ..location, speed_kmh }
    expect verdict_no_nearer(car, slower, gaps).grade == :clear
    expect verdict_no_nearer(Car { ..car, top_speed_kmh: speed_kmh }, route, gaps).grade == :clear
  }
}

// The verdict at the route's one location, where no gap that was open may be less than it was.
fn verdict_no_nearer(car: Car, route: Route, before: [Int]) -> Verdict {
  verdict = assess(car, route).locations[0].verdict
  for index, gap in verdict.gaps {
    if before[index] > 0 { expect gap.gap_mm >= before[index] }
  }

  verdict
}

test "too steep a cant is found at any location, and on any neighbor" {
  neighbor = Neighbor {
    name: "up",
    center: (4000, 0),
    speed_kmh: 0,
    tilt: Tilt { toward: :right, cant_mm: 0 },
  }

  var locations =
    [1600, 1700, 1800].map(x => Location { ..beside_wall(x), neighbors: [neighbor, neighbor] })
  cant_mm = each(213, 214, 1066, 1067, 100_000)
  tilt = Tilt { toward: :left, cant_mm }
  steep = each(0..3)
  match each(none, 0, 1) {
    none => locations[steep].tilt = tilt
    some(index) => locations[steep].neighbors[index].tilt = tilt
  }

  route = lenient_route(locations)
  if cant_mm == 213 {
    expect assess(coach(), route) succeeds
  } else {
    expect assess(coach(), route) fails CantTooSteep(found)
      and found == CantTooSteep { location: locations[steep].name, cant_mm }
  }
}

test "a misspelled field is refused" {
  text = json.encode(lenient_route([beside_wall(1500)]))
  expect read_route(text) == lenient_route([beside_wall(1500)])
  expect read_route(text.replace(`"structures"`, `"structure"`)) fails json.Error { .. }
  expect read_car(
    json.encode(coach()).replace(`"name":"coach"`, `"name":"coach","width":1`)
  ) fails json.Error { .. }
}

test "a plan is read and run, and the car that it leaves can be read again" {
  route = lenient_route([beside_wall(1600)])
  found =
    fit(coach(), route, read_plan(`[{"name": "x", "widen": ["right eaves"], "up_to_mm": 99}]`))
  expect found.steps[0].amount_mm == 50
  expect assess(read_car(json.encode(found.car)), route) == found.assessment
}

test "numbers at the ends of their ranges are judged without overflow" {
  set_time_limit(120s)
  most = 100_000
  outline: List<Corner> = [
    Corner { name: "a", at: (-most, -most) },
    Corner { name: "b", at: (most, -most) },
    Corner { name: "c", at: (most, most) },
    Corner { name: "d", at: (-most, most) },
  ]
  sway = Sway { speed_kmh: 0, lateral_mm: most, vertical_mm: most, roll_deg: each(0, 45) }
  car = Car {
    name: "huge",
    length_mm: most,
    top_speed_kmh: 1000,
    bogies: each(
      Bogies { front_mm: 0, rear_mm: most, wheelbase_mm: most - 1 },
      Bogies { front_mm: 0, rear_mm: 1, wheelbase_mm: 0 },
    ),
    sections: [Section { name: "all", from_mm: 0, to_mm: most, outline }],
    doors: [Door { name: "all", from_mm: 0, to_mm: most, half_width_mm: most, height_mm: most }],
    suspension: Suspension { roll_center_mm: most, flexibility: 10, max_lean_deg: 45 },
    sway: [sway, Sway { ..sway, speed_kmh: 1000 }],
  }

  corners = rectangle(-most, -most, most, most)
  location = Location {
    name: "huge",
    speed_kmh: 1000,
    curve: Curve { toward: :left, radius_m: each(70.711, 50_000) },
    tilt: Tilt { toward: :right, cant_mm: each(0, most / 5) },
    tunnels: [Structure { name: "tunnel", outline: corners }],
    platforms: [Platform { name: "platform", outline: corners, edge: (most, most) }],
    neighbors: [Neighbor { name: "track", center: (most, most), speed_kmh: 1000, tilt: none }],
  }

  expect assess(car, Route {
    ..lenient_route([beside_wall(0)]),
    gauge_mm: most,
    locations: [location],
  }).grade == :blocked
}
