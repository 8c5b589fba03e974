import ./route { Curve, Structure }
import ./samples {
  beside_track, beside_wall, coach, coach_section, lenient_route, platform_at, rectangle, sideways,
}
import ./track { Tilt }

fn stopped_gaps(location: Location) -> List<(Kind, Int, Int)> {
  site = Site.of(coach(), lenient_route([location]), location)
  site.gaps(Band { from_kmh: 0, to_kmh: 0, sway: sideways(0, 0) })
    .map(gap => (gap.kind, gap.gap_mm, gap.required_mm))
}

fn station() -> Location {
  Location {
    ..beside_wall(1700),
    tunnels: [Structure { name: "bore", outline: rectangle(-2500, -300, 2500, 3620) }],
    platforms: [platform_at(-1560)],
  }
}

test "each tunnel, structure and platform gets a gap, and its own kind's limit" {
  expect stopped_gaps(station()) == [(:tunnel, 120, 50), (:structure, 200, 50), (:platform, 60, 20)]
}

test "on a curve, gaps and overlaps both round down" {
  // The middle leaves 137.495 mm to the wall, and an end overlaps the platform by 2.03 mm.
  location = Location { ..station(), curve: Curve { toward: :right, radius_m: 400 } }
  expect stopped_gaps(location) == [(:tunnel, 120, 50), (:structure, 137, 50), (:platform, -3, 20)]
}

test "a curve that the bogies can't stand on is refused" {
  location = Location { ..station(), curve: Curve { toward: :left, radius_m: 7 } }
  expect stopped_gaps(location) fails CurveTooTight { location: "wall at 1700", car: "coach" }
}

test "a car has to clear its own kind and the existing traffic, at any speed that they may run" {
  existing = Car {
    ..coach(),
    name: "old",
    sections: [coach_section("body", 0, 20_000, 1400)],
    doors: [],
    sway: [sideways(0, 0), sideways(50, 70), sideways(100, 30), sideways(120, 500)],
  }

  location = beside_track(each(-3600, 3600))
  site = Site.of(coach(), Route { ..lenient_route([location]), traffic: [existing] }, location)
  gaps = site.gaps(Band { from_kmh: 0, to_kmh: 0, sway: sideways(0, 0) })
  expect gaps.map(gap => (gap.obstacle, gap.gap_mm, gap.required_mm))
    == [("coach on up", 600, 100), ("old on up", 630, 100)]
}

test "on a curve, one car's middle meets the other's end, each on its own radius" {
  // At 100 m the middle takes 250.31 mm and the outer side of an end 242.32. That takes
  // 251.06 at 96.4 m, and the middle 241.59 at 103.6 m.
  curve = Curve { toward: :right, radius_m: 100 }
  expect stopped_gaps(Location { ..beside_track(3600), curve }) == [(:train, 98, 100)]
  expect stopped_gaps(Location { ..beside_track(-3600), curve }) == [(:train, 116, 100)]
}

test "a neighbor tilts with the location, unless it has a tilt of its own" {
  // Side by side, they're 3600 × cos(tilt) - 3000 apart. Alone, the eaves reach 1837.1 mm.
  var location = Location { ..beside_track(3600), tilt: Tilt { toward: :right, cant_mm: 105 } }
  expect stopped_gaps(location) == [(:train, 582, 100)]
  location.neighbors[0].tilt = track.level
  expect stopped_gaps(location) == [(:train, 262, 100)]
}

test "a passing train runs at its own track's speed, or its top speed if that's lower" {
  sway: car.SwayTable = [sideways(0, 0), sideways(50, 10), sideways(80, 30), sideways(120, 70)]
  existing = Car { ..coach(), top_speed_kmh: 80, sway }
  (speed_kmh, gaps) = each((0, [600, 600]), (50, [590, 590]), (51, [570, 570]), (300, [530, 570]))
  var location = Location { ..beside_track(3600), speed_kmh: each(1, 120) }
  location.neighbors[0].speed_kmh = speed_kmh
  route = Route { ..lenient_route([location]), traffic: [existing] }
  site = Site.of(Car { ..coach(), sway }, route, location)
  expect site.gaps(Band { from_kmh: 0, to_kmh: 0, sway: sway[0] }).map(gap => gap.gap_mm) == gaps
}

test "a neighbor may be higher or lower" {
  // The bodies are 2,500 mm tall, so their corners are 600 mm apart across and 800 mm up or down.
  var location = beside_track(3600)
  location.neighbors[0].center.1 = each(-3300, 3300)
  expect stopped_gaps(location) == [(:train, 1000, 100)]
}

test "tracks that are too close overlap by as much as the bodies do" {
  expect stopped_gaps(beside_track(2700)) == [(:train, -300, 100)]
}

test "a neighbor beyond the center of the curve is refused" {
  location = Location { ..beside_track(60_000), curve: Curve { toward: :right, radius_m: 50 } }
  expect stopped_gaps(location) fails CurveTooTight { .. }
}
