import ./route { Curve, Platform, Structure }
import ./samples { beside_wall, box_car, rectangle, route_of, sideways }

fn stopped_gaps(location: Location) -> List<(Kind, Int, Int)> {
  site = Site.of(box_car(), route_of([location]), location)
  site.gaps(Band { from_kmh: 0, to_kmh: 0, sway: sideways(0, 0) })
    .map(gap => (gap.kind, gap.gap_mm, gap.required_mm))
}

fn station() -> Location {
  Location {
    ..beside_wall(1700),
    tunnels: [Structure { name: "bore", outline: rectangle(-2500, -300, 2500, 3620) }],
    platforms: [Platform { name: "up", outline: rectangle(-2500, 0, -1560, 1100) }],
  }
}

test "each tunnel, structure and platform gets a gap, and its own kind's limit" {
  expect stopped_gaps(station()) == [(:tunnel, 120, 50), (:structure, 200, 50), (:platform, 60, 20)]
}

test "on a curve, gaps and overlaps both round down" {
  // The middle leaves 137.495 mm to the wall, and an end overlaps the platform by 2.496 mm.
  location = Location { ..station(), curve: Curve { toward: :right, radius_m: 400 } }
  expect stopped_gaps(location) == [(:tunnel, 120, 50), (:structure, 137, 50), (:platform, -3, 20)]
}

test "a curve that the bogies can't stand on is refused" {
  location = Location { ..station(), curve: Curve { toward: :left, radius_m: 7 } }
  expect stopped_gaps(location) fails CurveTooTight { location: "wall at 1700", car: "box" }
}
