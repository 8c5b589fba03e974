import ./route { Curve, Outline, Structure }
import ./samples {
  beside_track, box, box_with_mirror, open_track, rectangle, strict_route, wide_box,
}

fn beside(take outline: Outline) -> Location {
  Location { ..open_track(), structures: [Structure { name: "it", outline }] }
}

fn stays_clear_at(small: Car, large: Car, location: Location) -> Bool {
  stays_clear(small, large, strict_route([location]), location)
}

test "a range is cleared right up to the limit, and not past something on the way" {
  post = beside(rectangle(1700, 0, 1710, 5000))
  expect stays_clear_at(box_with_mirror(1400), box_with_mirror(1550), post)
  expect not stays_clear_at(box_with_mirror(1400), box_with_mirror(each(1551, 3000)), post)
  expect stays_clear_at(box_with_mirror(1810), box_with_mirror(3000), post)
}

test "a gap with nothing to spare is cleared at once, if the step doesn't close it" {
  bridge = Location {
    ..beside(rectangle(-9000, 3700, 9000, 4000)),
    curve: each(none, some(Curve { toward: :left, radius_m: 160 })),
  }

  expect stays_clear_at(box(), wide_box(5000), bridge)
}

test "something that's deep inside the body isn't missed" {
  speck = beside(rectangle(0, 2000, 10, 2010))
  expect not stays_clear_at(box(), wide_box(1401), speck)
}

// They're above the roof, so they pass each other without touching either body.
fn with_high_mirror(x: Int) -> Car { Car { ..box_with_mirror(x, 4000), may_turn: true } }

test "two growing cars whose mirrors meet halfway aren't cleared" {
  double = beside_track(4000)
  expect stays_clear_at(with_high_mirror(1000), with_high_mirror(1875), double)
  expect not stays_clear_at(with_high_mirror(1000), with_high_mirror(1876), double)

  // Each ends up beyond the other, and neither ever comes to where the other stops.
  expect not stays_clear_at(with_high_mirror(1800), with_high_mirror(2500), double)
}
