import ./car { Car, Suspension, Sway, SwayTable }
import ./route { Curve, Location, Outline, Platform, Structure }
import ./samples {
  beside_wall, box, coach, lenient_route, platform_at, rectangle, section_of, sideways, wide_box,
}
import ./track { Tilt }

fn verdict(car: Car, location: Location) -> Verdict {
  judge(Site.of(car, lenient_route([location]), location), location.speed_kmh)
}

fn swaying(take sway: SwayTable) -> Car { Car { ..coach(), sway } }

// The grade, the permitted speed, and the responsible gap with the top of its speeds.
fn Verdict.summary(self) -> (Grade, Int, Int, Int) {
  gap = @responsible else panic("there's an obstacle")
  (@grade, @permitted_kmh, gap.gap_mm, gap.to_kmh)
}

fn leaning_car() -> Car {
  Car {
    ..coach(),
    suspension: Suspension { roll_center_mm: 1000, flexibility: 0.3, max_lean_deg: 3 },
  }
}

test "exactly the required gap is enough, and a millimeter less isn't" {
  car = swaying([sideways(0, 0), sideways(60, 20), sideways(120, 40)])
  expect verdict(car, beside_wall(1590)).summary() == (:clear, 100, 50, 100)
  expect verdict(car, beside_wall(1589)).summary() == (:speed_restricted, 60, 49, 61)
  expect verdict(car, beside_wall(1570)).summary() == (:speed_restricted, 60, 30, 61)
  expect verdict(car, beside_wall(1549)).summary() == (:blocked, 0, 49, 0)
}

test "a car that fits only while it's stopped is blocked" {
  car = swaying([sideways(0, 0), sideways(120, 20)])
  expect verdict(car, beside_wall(1569)).summary() == (:blocked, 0, 49, 1)
}

test "a car that sways most at a middling speed may not run through it" {
  car = swaying([sideways(0, 0), sideways(30, 0), sideways(50, 60), sideways(120, 0)])
  found = verdict(car, beside_wall(1600))
  expect found.summary() == (:speed_restricted, 30, 40, 31)
  expect found.gaps.map(gap => (gap.gap_mm, gap.from_kmh, gap.to_kmh)) == [(40, 30, 50)]
}

test "a car that would lean into a wall when it's stopped is blocked, though it clears at speed" {
  // The eaves reach 1899.6 mm with the springs level, as they are at 71 km/h, and 1968.1 at rest.
  location = Location {
    ..beside_wall(2000),
    curve: Curve { toward: :right, radius_m: 400 },
    tilt: Tilt { toward: :right, cant_mm: 105 },
  }

  expect verdict(coach(), location).summary() == (:clear, 100, 100, 0)
  expect verdict(leaning_car(), location).summary() == (:blocked, 0, 31, 0)
}

test "leaning outward restricts a car to a speed between two rows of its table" {
  // The eaves at an end leave 51.4 mm at 77 km/h, and 49.1 mm at 78.
  location = Location { ..beside_wall(1700), curve: Curve { toward: :left, radius_m: 400 } }
  found = verdict(leaning_car(), location)
  expect found.summary() == (:speed_restricted, 77, 49, 78)
  expect found.responsible?.body_point.part == :front_end
}

fn tight_tilted_curve() -> Location {
  Location {
    name: "bend",
    speed_kmh: 40,
    curve: Curve { toward: :right, radius_m: 160 },
    tilt: Tilt { toward: :right, cant_mm: 105 },
  }
}

test "the middle of a car doesn't sink as it cuts inside a tilted curve" {
  // The eaves on the low side are 3,335 mm up all along the car, and 1,993 mm out at its middle.
  lamp = Structure { name: "lamp", outline: rectangle(1900, 3390, 2100, 3600) }
  found = verdict(coach(), Location { ..tight_tilted_curve(), structures: [lamp] })
  expect found.summary() == (:blocked, 0, 45, 0)
  expect found.responsible?.body_point.part == :middle
}

test "the end of a car doesn't rise as it swings over a platform outside a tilted curve" {
  // The floor at an end is 1,128 mm up where it passes over the platform's edge.
  platform = Platform { name: "up", outline: rectangle(-3000, 0, -1395, 1110), edge: (-1395, 1110) }
  found = verdict(coach(), Location { ..tight_tilted_curve(), platforms: [platform] })
  expect found.summary() == (:blocked, 0, 17, 0)
  expect found.responsible?.body_point.part == :front_end
}

test "the deciding gap is the one with the least to spare, which may not be the narrowest" {
  // A platform needs 20 mm, and the wall 50.
  (wall, platform, grade) = each((1560, 1535, Grade.clear), (1530, 1510, Grade.blocked))
  roof = Structure { name: "roof", outline: rectangle(-500, wall + 2001, 500, 5000) }
  var location = Location { ..beside_wall(wall), platforms: [platform_at(-platform)] }
  location.structures.insert(0, roof)
  found = verdict(coach(), location)
  expect found.gaps.map(gap => gap.gap_mm) == [wall - 1499, wall - 1500, platform - 1500]
  expect (found.grade, found.responsible) == (grade, some(found.gaps[1]))
}

// The gap, the top of its speeds, and whether the car is turned.
fn way(gap: Gap?) -> (Int, Int, Bool)? {
  gap.map(found => (found.gap_mm, found.to_kmh, found.body_point.turned))
}

test "a car with the same gap both ways round is named as drawn, even if that's at a higher speed" {
  // Turned, the pod is 200 mm from the left wall. As drawn, it's that far from the ledge over it
  // once it bounces.
  (bounce, expected) = each((50, (200, 100, false)), (49, (200, 0, true)))
  var car = Car {
    ..box(),
    sway: [sideways(0, 0), Sway { ..sideways(100, 0), vertical_mm: bounce }],
    may_turn: true,
  }

  car.sections.push(section_of("pod", 0, 1000, rectangle(1400, 1000, 2500, 1200)))
  outline: Outline = [
    (-2700, -300),
    (4000, -300),
    (4000, 1450),
    (2000, 1450),
    (2000, 5000),
    (-2700, 5000),
  ]
  location = Location {
    name: "bore",
    speed_kmh: 100,
    curve: none,
    tunnels: [Structure { name: "bore", outline }],
  }

  expect way(verdict(car, location).gaps[0]) == expected
}

test "of two obstacles with as much to spare, one that the car meets as drawn decides" {
  car = Car { ..wide_box(1600), may_turn: true }
  (left, expected) = each((-1700, (100, 0, false)), (-1699, (99, 0, true)))
  var location = beside_wall(1700)
  location.structures.insert(0, Structure {
    name: "left",
    outline: rectangle(-2000, 0, left, 5000),
  })

  expect way(verdict(car, location).responsible) == expected
}

test "a location with nothing beside the track is clear" {
  found = verdict(coach(), Location { name: "field", speed_kmh: 90, curve: none })
  expect found
    == Verdict { grade: :clear, wanted_kmh: 90, permitted_kmh: 90, responsible: none, gaps: [] }
}

test "the quick answer is the same as the grade, even for something deep inside the body" {
  car = swaying([sideways(0, 0), sideways(60, 40), sideways(120, 20)])
  (x, expected) = each((1590, true), (1589, false), (1400, false), (0, false))
  speck = Structure { name: "speck", outline: rectangle(x, 2000, x + 10, 2010) }
  location = Location { ..beside_wall(3000), structures: [speck] }
  expect is_clear(Site.of(car, lenient_route([location]), location), 100) == expected
  expect (verdict(car, location).grade is :clear) == expected
}
