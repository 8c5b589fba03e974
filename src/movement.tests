import ./car { Sway }
import ./samples { coach, curved_track, straight_track }
import ./track { Side }

const springs = Suspension { roll_center_mm: 1000, flexibility: 0.3, max_lean_deg: 3 }

test "the middle moves toward the inside of either curve, and an end toward the outside" {
  car = coach()
  span = car.sections[0].span()
  right = curved_track(:right, 400, 0).bend
  expect sideways(car.bogies, span, right) == Sideways { leftmost: -62_496, rightmost: 62_505 }
  expect place_shifted_by(car.bogies, span, right, -62_496) == 0
  expect place_shifted_by(car.bogies, span, right, 62_505) == 10_000_000

  left = curved_track(:left, 400, 0).bend
  expect sideways(car.bogies, span, left) == Sideways { leftmost: -62_505, rightmost: 62_496 }
  expect place_shifted_by(car.bogies, span, left, -62_505) == 10_000_000
  expect place_shifted_by(car.bogies, span, left, 62_496) == 0
}

test "a car leans inward when it's stopped, and outward at speed, as far as its stops" {
  toward = each(Side.all)
  track = curved_track(toward, 400, 105)
  inward =
    [0, 71, 100, 200].map(speed => lean(springs, track, speed).to_degrees() * F64(toward.sign))

  // The track tilts by 5.647 degrees, which balances about 71 km/h.
  expect inward.map(degrees => degrees.to_fixed(2)) == ["1.69", "-0.00", "-1.64", "-3.00"]
}

test "a car doesn't lean on straight, level track" {
  expect lean(springs, straight_track(), each(0, 120)) == 0.0
}

fn Roll.least(self) -> F64 { min(@start, @end) }
fn Roll.most(self) -> F64 { max(@start, @end) }

test "a band's roll covers the lean at both of its ends, and the sway" {
  car = Car { ..coach(), suspension: springs }
  sway = Sway { speed_kmh: 120, lateral_mm: 10, vertical_mm: 20, roll_deg: 0.5 }
  band = Band { from_kmh: 0, to_kmh: 100, sway }
  movement = Movement.of(car, car.sections[0].span(), curved_track(:right, 400, 105), band)
  expect movement.roll.least().to_degrees().to_fixed(2) == "-2.14"
  expect movement.roll.most().to_degrees().to_fixed(2) == "2.19"
  expect (movement.lateral, movement.vertical) == (10_000, 20_000)
}

// The lean is worked out here from the load's parts along and square to the floor.
test "a band's roll holds the lean at every speed in it, and no more" (
  ends: (Speed, Speed),
  toward: Side,
  cant_mm: u8,
) {
  (from_kmh, to_kmh) = (min(ends.0, ends.1), max(ends.0, ends.1))
  car = Car { ..coach(), suspension: Suspension { ..springs, max_lean_deg: 45 } }
  band = Band { from_kmh, to_kmh, sway: Sway { ..car.sway[0], speed_kmh: 1000 } }
  track = curved_track(toward, 4000, Int(cant_mm))
  movement = Movement.of(car, car.sections[0].span(), track, band)
  leans = [from_kmh, (from_kmh + to_kmh) / 2, to_kmh].map(kmh => {
    (sin, cos) = (F64(cant_mm), (1067.0 * 1067.0 - F64(cant_mm).powi(2)).sqrt())
    (outward, down) = (F64(kmh * kmh) / 12.96 / 4000.0, 9.80665)
    0.3 * F64(toward.sign) * (down * sin - outward * cos).atan2(down * cos + outward * sin)
  })

  expect leans.all(lean => movement.roll.least() - 1e-9 < lean < movement.roll.most() + 1e-9)
  expect movement.roll.most() - movement.roll.least() < (leans[0] - leans[2]).abs() + 1e-9
}
