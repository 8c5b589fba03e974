import ./car { Suspension, Sway }
import ./samples { coach, curved_track, platform_at, sideways, straight_track }

// The end door's and the middle door's.
fn gaps(car: Car, track: Track, x: Int) -> List<Int> {
  car.doors.map(door => widest_gap_mm(car, door, track, platform_at(x)))
}

test "a gap counts the sway of a stopped car, and not of a moving one" {
  car = Car { ..coach(), sway: [sideways(0, 10), sideways(120, 50)] }
  expect gaps(car, straight_track(), each(-1600, 1600)) == [110, 110]
}

test "a gap counts the roll of a stopped car" {
  // The sill is 1,000 mm above the roll center, so it comes in to 1500 × cos 2° - 1000 × sin 2°.
  car = Car {
    ..coach(),
    suspension: Suspension { roll_center_mm: 100, flexibility: 0, max_lean_deg: 0 },
    sway: [Sway { ..sideways(0, 0), roll_deg: 2 }, sideways(120, 0)],
  }

  expect gaps(car, straight_track(), each(-1600, 1600)) == [135, 135]
}

test "the end door is farthest from a platform inside a curve, and the middle from one outside" {
  // The end door is 38.7 to 62.5 mm outside the center line, and the middle 62.2 to 62.5 inside.
  toward = each(track.Side.all)
  expect gaps(coach(), curved_track(toward, 400, 0), toward.sign * 1600) == [162, 37]
  expect gaps(coach(), curved_track(toward, 400, 0), -toward.sign * 1600) == [61, 162]
}

test "a tilted track and the car's lean both carry a sill away from the high side" {
  // The middle sill is 1500 × cos(tilt) - 1100 × sin(tilt) - 62.5 = 1321.97 mm out, or 1314.01
  // leaning.
  tilted = curved_track(:right, 400, 105)
  expect gaps(coach(), tilted, -1600)[1] == 278
  suspension = Suspension { roll_center_mm: 1000, flexibility: 0.3, max_lean_deg: 3 }
  expect gaps(Car { ..coach(), suspension }, tilted, -1600)[1] == 285
}

test "a door near an end is askew to the track, which takes its sill farther from a platform" {
  // The car's middle is √(160² - 7² - 1²) m from the curve's center. The sill at the front end is
  // 1.5 m nearer and 10 m along, which is 158,659.1 mm from the center.
  toward = each(track.Side.all)
  track = curved_track(toward, 160, 0)
  expect excessive_gaps(coach(), track, [platform_at(toward.sign * 1600)], 258)
    == [PlatformGap { platform: "up", door: "end door", gap_mm: 259, allowed_mm: 258 }]
}

test "only the doors that are over the limit are reported" {
  track = curved_track(:right, 400, 0)
  expect excessive_gaps(coach(), track, [platform_at(1600), platform_at(-1600)], 162) == []
  expect excessive_gaps(coach(), track, [platform_at(1600), platform_at(-1600)], 161) == [
    PlatformGap { platform: "up", door: "end door", gap_mm: 162, allowed_mm: 161 },
    PlatformGap { platform: "up", door: "middle door", gap_mm: 162, allowed_mm: 161 },
  ]
}
