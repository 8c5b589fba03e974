import ./car { Corner, Suspension, Sway }
import ./gap { Solid }
import ./model { Design, Percent, track_of }
import ./samples {
  coach, coach_section, curved_track, holds_edges, rectangle, section_of, sideways, straight_track,
}

// The gap in micrometers from a car to a triangle whose tip is at the first spot.
fn measure(car: Car, track: Track, sway: Sway, spots: [(Int, Int)]) -> (Int, BodyPoint) {
  envelope = Envelope.of(car, track, Band { from_kmh: 0, to_kmh: sway.speed_kmh, sway }, :as_drawn)
  solid = Solid { outline: Polygon(spots.map(((x, y)) => to_point((x, y)))) }
  nearest = gap.nearest(envelope.shapes, [solid])
  (nearest.micrometers, envelope.body_point(car, nearest, [solid]))
}

fn spike(x: Int, y: Int) -> List<(Int, Int)> { [(x, y), (2 * x, y - 1), (2 * x, y + 1)] }

fn rolling(roll_deg: units.Degrees) -> Sway { Sway { ..sideways(0, 0), roll_deg } }

test "an upright car's gap is exact, and names the place on its side" {
  expect measure(coach(), straight_track(), sideways(0, 30), spike(1580, 1200))
    == (
      50_000,
      BodyPoint {
        section: "body",
        nearest_corner: "right sill",
        at: (1500, 1200),
        part: :middle,
        from_front_mm: 10_000,
      },
    )
}

test "the middle is nearest on the inside of a curve, and an end on the outside" {
  track = curved_track(:right, 400, 0)
  (inside_gap, inside) = measure(coach(), track, sideways(0, 0), spike(1600, 3000))
  expect (inside_gap, inside.part, inside.at) == (37_495, :middle, (1500, 3000))
  (outside_gap, outside) = measure(coach(), track, sideways(0, 0), spike(-1600, 3000))
  expect (outside_gap, outside.part, outside.at) == (37_970, :front_end, (-1500, 3000))
}

test "with a narrow nose, the rear end is the nearer one" {
  sections: List<Section> = [
    coach_section("nose", 0, 1000, 1400),
    coach_section("body", 1000, 20_000, 1500),
  ]
  car = Car { ..coach(), sections, doors: [] }
  (_, point) = measure(car, curved_track(:right, 400, 0), sideways(0, 0), spike(-1600, 3000))
  expect (point.section, point.part, point.from_front_mm) == ("body", :rear_end, 20_000)
}

// A car that's all one section, with corners at these spots.
fn car_of(spots: [(Int, Int)]) -> Car {
  outline = spots.map(((x, y)) => Corner { name: "{x} {y}", at: (x, y) })
  Car {
    ..coach(),
    sections: [Section { name: "body", from_mm: 0, to_mm: 20_000, outline }],
    doors: [],
  }
}

test "a ridge is named where it passes under a tip, between the middle and an end" {
  // The ridge crosses the center line 2,929 mm from the front, and is 60 mm off it at the others.
  car = car_of([(-1400, 200), (1400, 200), (1400, 3000), (0, 4000), (-1400, 3000)])
  toward = each(track.Side.all)
  (outward, from_front_mm) = each((0, 2929), (60, 1681), (-60, 4450))
  x = -toward.sign * outward
  tip = [(x, 4050), (x + 20, 4500), (x - 20, 4500)]
  (found, point) = measure(car, curved_track(toward, 160, 0), sideways(0, 0), tip)
  expect (found, point.at, point.part) == (50_000, (0, 4000), :between)
  expect point.from_front_mm == from_front_mm
}

test "a thin part is named where it hits, and not where it swings farthest past" {
  // The mast is 4 mm wide at this height. Its center is 100 mm inside the curve at 5,757 mm.
  var car = coach()
  car.sections.push(section_of("mast", 0, 20_000, [(-10, 3500), (10, 3500), (0, 4000)]))
  speck = [(100, 3900), (101, 3900), (100, 3901)]
  (found, point) = measure(car, curved_track(:right, 160, 0), sideways(0, 0), speck)
  expect found < 0 and (point.from_front_mm - 5757).abs() <= 120 and point.at.1 == 3900
}

test "an overlap is named where it's deepest, and not where it begins" {
  track = curved_track(:right, 400, 0)
  tip = spike(-1530, each(1050, 1200, 2000))
  (found, point) = measure(coach(), track, rolling(each(0, 0.5, 2)), tip)
  expect found < -32_000 and (point.at.0, point.part) == (-1500, :front_end)
}

test "a surface that faces the roll center is named where it comes nearest" {
  // A roll of half a degree takes (750, 1000) on the floor to (758.7, 993.4).
  var car = coach()
  car.suspension.roll_center_mm = 0
  tip = [(759, 992), (749, 0), (769, 0)]
  (found, point) = measure(car, straight_track(), rolling(0.5), tip)
  expect (plane.whole_mm(found), point.at) == (1, (750, 1000))
}

test "a part near an end is askew to the track, which draws it toward the center line" {
  // At 1,000 mm from the front, the car's center line is 96.8 mm outside the track's. The shoe's
  // inner face is 1,500 mm from the one, but only 1594.5 mm from the other.
  outline = rectangle(-1600, 200, -1500, 400).map(at => Corner { name: "shoe", at })
  var car = coach()
  car.sections.push(Section { name: "shoe", from_mm: 0, to_mm: 1000, outline })
  rail = [(-1570, 300), (-1500, 0), (-1500, 300)]
  (found, point) = measure(car, curved_track(:right, 160, 0), sideways(0, 0), rail)
  expect (plane.whole_mm(found), point.at.0, point.from_front_mm) == (24, -1500, 1000)
}

test "a tilted track swings the eaves toward the low rail" {
  // The sine is 0.28 and the cosine 0.96, so the eaves are at 1500 × 0.96 + 3500 × 0.28 = 2420.
  track = Track {
    ..straight_track(),
    gauge_mm: 1000,
    tilt: track.Tilt { toward: :right, cant_mm: 280 },
  }

  (found, point) = measure(coach(), track, sideways(0, 0), [(2500, 0), (2500, 5000), (3000, 0)])
  expect 79_990 < found <= 80_000
  expect (point.nearest_corner, point.at) == ("right eaves", (1500, 3500))
}

test "something thin between two extreme positions is hit" {
  horn: List<Corner> = [
    Corner { name: "left foot", at: (-10, 3500) },
    Corner { name: "right foot", at: (10, 3500) },
    Corner { name: "tip", at: (0, 4000) },
  ]
  sections: List<Section> = [
    coach().sections[0],
    Section { name: "horn", from_mm: 0, to_mm: 100, outline: horn },
  ]
  sway = each(sideways(0, 200), rolling(4))
  (found, point) = measure(Car { ..coach(), sections }, straight_track(), sway, [
    (80, 3900),
    (82, 3900),
    (81, 3902),
  ])
  expect found < 0 and point.section == "horn"
}

test "a roll takes no room at the height of the roll center" {
  suspension = Suspension { roll_center_mm: 2000, flexibility: 0, max_lean_deg: 0 }
  (found, _) =
    measure(Car { ..coach(), suspension }, straight_track(), rolling(2), spike(1600, 2000))

  // The rolled side is 1600 × cos 2° - 1500 away.
  expect 98_900 < found <= 99_025
}

test "the widest of many sections is found, wherever it is in the list" {
  widest = each(0..20)
  sections = List.filled_by(20, index => {
    half_width = if index == widest { 1500 } else { 1400 }
    coach_section("part {index}", 1000 * index, 1000 * (index + 1), half_width)
  })

  car = Car { ..coach(), sections, doors: [] }
  (found, point) = measure(car, straight_track(), sideways(0, 0), spike(1600, 2000))
  expect (found, point.section) == (100_000, "part {widest}")
}

test "a roll is swept along its arc, and not along the chord" {
  // The tip is 4,000 mm up when it's upright, and 0.15 mm lower at each end of its roll.
  var car = car_of([(-10, 0), (10, 0), (0, 4000)])
  car.suspension.roll_center_mm = 0
  roof = [(-500, 4050), (500, 4050), (0, 4500)]
  (found, _) = measure(car, straight_track(), rolling(each(0.5, 1.5, 2.5)), roof)
  expect 49_990 < found <= 50_000
}

type Thousandths = Int where 0 <= it <= 1000

// The model's tests are in millimeters, which is too coarse to see an arc or a rounding.
test "a corner is never a micrometer outside the area that's swept" (
  roll_center_mm: Thousandths,
  roll: Thousandths,
  cant_mm: Thousandths,
) {
  car = Car {
    ..coach(),
    suspension: Suspension { roll_center_mm, flexibility: 0, max_lean_deg: 0 },
  }

  track = Track { ..straight_track(), tilt: track.Tilt { toward: :right, cant_mm } }
  band = Band { from_kmh: 0, to_kmh: 0, sway: rolling(units.Degrees.units(3 * roll)) }
  shapes = Envelope.of(car, track, band, :as_drawn).shapes
  movement = Movement.of(car, car.sections[0].span(), track, band)
  tilt = (F64(cant_mm) / 1067.0).asin()
  center = F64(roll_center_mm * 1000)
  for corner in car.sections[0].outline {
    drawn = to_point(corner.at)
    range = range_of(drawn, movement, Chord.of(car.bogies, track))
    for tenths in -10..=10 {
      angle = (F64(3 * roll * tenths) / 10_000.0).to_radians()
      direction = F64(drawn.x).atan2(F64(drawn.y) - center) + angle + tilt
      radius = F64(drawn.x).hypot(F64(drawn.y) - center)
      place = Point {
        x: to_coordinate(center * tilt.sin() + radius * direction.sin()),
        y: to_coordinate(center * tilt.cos() + radius * direction.cos()),
      }

      expect shapes.any(shape => shape.holds(place))
      expect range.least_gap(Bounds.at(place)) <= 0
    }
  }
}

// Then no obstacle, of any shape, can be nearer to the slower car. A gap may be exactly its limit,
// so a micrometer is enough to change a grade.
test "the area at a speed holds the area at any lower one, to the micrometer" (
  design: Design,
  line: (track.Side, Percent, Percent),
  facing: Facing,
  speed: Percent,
  share: Percent,
) {
  expect_holds_slower(design.car(), track_of(line.0, line.1, line.2), facing, 20 + speed, share)
}

// There, widening the body hardly moves it across the track.
test "so does the area of a car whose end lies across its curve" {
  design = Design {
    reaches: [100; 8],
    fittings: [],
    front_bogie: 0,
    roll_center: 30,
    flexibility: 3,
    sway: [(0, 0, 0); 3],
  }

  expect_holds_slower(design.car(), curved_track(:left, 9, 0), :as_drawn, each(7, 8, 11), 50)
}

// Tries the slowest speed in the limit's row, the fastest below the limit, and one between.
fn expect_holds_slower(car: Car, track: Track, facing: Facing, limit: Int, share: Percent) {
  row = speeds.row_for(car.sway, limit)
  band = speeds.band(car.sway, row, limit)
  cover = Envelope.of(car, track, band, facing).shapes
  slowest = band.from_kmh + 1
  for lower in [slowest, slowest + (limit - slowest) * share / 100, max(slowest, limit - 1)] {
    for shape in Envelope.of(car, track, speeds.band(car.sway, row, lower), facing).shapes {
      expect holds_edges(cover, shape)
    }
  }
}

test "a step that's cut short still holds a corner's whole arc, to the micrometer" (
  limit: Percent,
  cant_mm: Percent,
  toward: track.Side,
) {
  car = Car {
    ..coach(),
    suspension: Suspension { roll_center_mm: 0, flexibility: 0.3, max_lean_deg: 45 },
  }

  track = curved_track(toward, 500, cant_mm)
  band = speeds.band(car.sway, 1, 1 + limit)
  shapes = Envelope.of(car, track, band, :as_drawn).shapes
  Movement { overhang, roll, .. } = Movement.of(car, car.sections[0].span(), track, band)
  chord = Chord.of(car.bogies, track)
  for corner in car.sections[0].corners(:as_drawn) {
    for twentieths in 0..=20 {
      angle = roll.start + (roll.end - roll.start) * F64(twentieths) / 20.0
      pose = Pose { roll: Turn.by(angle), roll_center: 0, shift: 0, lift: 0 }
      for shift in overhang.extremes() {
        place = chord.over_track(pose.place(corner, Turn.by(track.tilt_angle())), shift)
        expect shapes.any(shape => shape.holds(place))
      }
    }
  }
}

// Twenty thin spokes, so that little of what one sweeps is covered by another.
fn cog() -> List<(Int, Int)> {
  List.filled_by(40, index => {
    radius = if index % 2 == 0 { 200.0 } else { 1000.0 + 25.0 * F64(index) }
    angle = F64(9 * index).to_radians()
    (to_coordinate(radius * angle.cos()), 2000 + to_coordinate(radius * angle.sin()))
  })
}

test "every edge of a detailed outline is inside the swept area, all through a long roll" {
  section = car_of(cog()).sections[0]
  (least_deg, most_deg) = each((0.0, 0.0), (-3.0, 0.0), (0.0, 3.0), (-7.5, 7.0))
  sway = each(0, 30_000)
  beyond_deg = each(0.0, 0.77)

  // An upright outline is exact, so a place that's rounded could fall outside it.
  cant_mm = if least_deg == most_deg { 105 } else { 0 }
  curved = curved_track(:right, 800, cant_mm)
  track = if sway == 0 { Track { ..curved, bend: none } } else { curved }
  stopped = Band { from_kmh: 0, to_kmh: 0, sway: sideways(0, 0) }
  movement = Movement {
    overhang: Movement.of(coach(), section.span(), track, stopped).overhang,
    lateral: sway,
    vertical: sway,
    roll_center: 2_000_000,
    roll: Roll {
      start: least_deg.to_radians(),
      end: most_deg.to_radians(),
      row_end: (most_deg + beyond_deg).to_radians(),
      grows_with_speed: beyond_deg > 0.0,
    },
  }

  chord = Chord.of(coach().bogies, track)
  shapes = sweep(section, :as_drawn, movement, chord).shapes
  tilt = Turn.by(track.tilt_angle())
  stances = [(0, 0, -1, 1), (1, 0, 0, 0), (3, 1, 1, -1), (4, 1, 0, 1), (5, 0, 1, -1), (6, 1, 1, 0)]
  for edge in Polygon(cog().map(((x, y)) => to_point((x, y)))).edges() {
    for (sevenths, overhang, shift, lift) in stances {
      roll = Turn.by((least_deg + (most_deg - least_deg) * F64(sevenths) / 7.0).to_radians())
      pose = Pose { roll, roll_center: 2_000_000, shift: shift * sway, lift: lift * sway }
      for fraction in [0.0, 0.3, 0.9] {
        place = chord.over_track(pose.place(partway(edge, fraction), tilt), overhang * sway)
        expect shapes.any(shape => shape.holds(place))
      }
    }
  }
}

test "an overlap is as deep as the roll takes it, to either side" {
  // At 2,000 mm up, the side is 1500 / cos 2° + 1000 × tan 2° = 1535.8 mm out.
  tip = spike(each(-1300, 1300), 2000)
  (found, _) = measure(coach(), straight_track(), rolling(2), tip)
  expect plane.whole_mm(found) == -236
}

test "an overlap is as deep as the overhang and the sway take it together" {
  // The middle cuts in by 156.3 mm, which on tilted rails is 15.4 mm toward the roof. The side of
  // an end swings out by 153.4 mm.
  (cant_mm, tip, gap_mm) = each(
    (0, spike(1300, 2000), -387),
    (0, spike(-1300, 2000), -384),
    (105, [(325, 3284), (324, 5000), (326, 5000)], -216),
  )
  (found, _) = measure(coach(), curved_track(:right, 160, cant_mm), sideways(0, 30), tip)
  expect plane.whole_mm(found) == gap_mm
}

test "a body point is the same wherever its track is" {
  track = Track { ..curved_track(:right, 400, 105), center: to_point((4000, -700)) }
  moved = spike(1900, 2000).map(((x, y)) => (x + 4000, y - 700))
  expect measure(coach(), track, rolling(2), moved)
    == measure(coach(), curved_track(:right, 400, 105), rolling(2), spike(1900, 2000))
}
