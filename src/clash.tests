import ./car { Facing }
import ./route { Structure }
import ./samples {
  beside_track, beside_wall, box, open_track, platform_at, rectangle, section_of, sideways,
  strict_route,
}

// Its widest part is the second section's right side, and it sways most at a middling speed.
fn podded(right_side: Int) -> Car {
  var car = Car {
    ..box(),
    sway: [sideways(0, 0), sideways(50, 30), sideways(100, 10)],
    may_turn: true,
  }

  car.sections.push(section_of("pod", 0, 1000, rectangle(0, 900, right_side, 1000)))
  car
}

fn pod(facing: Facing) -> Slice {
  band = Band { from_kmh: 0, to_kmh: 50, sway: sideways(50, 30) }
  Slice { section: 1, condition: Condition { facing, band } }
}

test "the worst clash is found, and remains until the pair has its whole gap" {
  bore = Structure { name: "bore", outline: rectangle(-1630, -300, 3000, 5000) }
  (location, traffic, expected) = each<(Location, List<Car>, Clash)>(
    (beside_wall(1630), [], Clash { ours: pod(:as_drawn), target: :fixture(:structure(0)) }),
    (
      Location { ..beside_wall(1700), tunnels: [bore] },
      [],
      Clash { ours: pod(:turned), target: :fixture(:tunnel(0)) },
    ),
    (
      Location { ..open_track(), platforms: [platform_at(1640), platform_at(-1550)] },
      [],
      Clash { ours: pod(:turned), target: :fixture(:platform(1)) },
    ),
    (beside_track(3210), [], Clash { ours: pod(:as_drawn), target: :train(0, pod(:turned)) }),
    (
      beside_track(3410),
      [podded(1400), podded(1700)],
      Clash { ours: pod(:as_drawn), target: :train(2, pod(:turned)) },
    ),
  )
  route = Route { ..strict_route([location]), traffic }
  expect Clash.worst(podded(1600), route, location) == expected
  expect expected.remains(podded(1501), route, location)
  expect not expected.remains(podded(1500), route, location)
  expect Clash.worst(podded(1500), route, location) is none
}

test "something that's deep inside the body is a clash" {
  speck = Structure { name: "speck", outline: rectangle(0, 2000, 10, 2010) }
  location = Location { ..open_track(), structures: [speck] }
  clash = Clash.worst(podded(1600), strict_route([location]), location) else panic("it's blocked")
  expect clash.remains(podded(1500), strict_route([location]), location)
}
