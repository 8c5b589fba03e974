import ./samples { coach }

const meter = 1_000_000

test "the middle cuts inside, and the ends swing outside" {
  // By the usual formulas, (14² + 2²) / 8R is 62.5 mm, and (20² - 14² - 2²) / 8R is too.
  expect overhang(coach().bogies, coach().sections[0].span(), 400 * meter) == Overhang {
    innermost: Shift { micrometers: -62_505, along: 10 * meter },
    outermost: Shift { micrometers: 62_496, along: 0 },
  }
}

test "a tight curve takes more room than the usual formula gives" {
  // That gives 1,250 mm. The circle gives 20 - √350 m.
  found = overhang(coach().bogies, coach().sections[0].span(), 20 * meter)
  expect found.innermost.micrometers == -1_291_714
}

test "a stretch beyond the bogies is wholly outside the center line" {
  expect overhang(coach().bogies, Span { from_mm: 18_000, to_mm: 20_000 }, 400 * meter)
    == Overhang {
      innermost: Shift { micrometers: 17_499, along: 18 * meter },
      outermost: Shift { micrometers: 62_496, along: 20 * meter },
    }
}

test "the longer nose swings farther" {
  bogies = Bogies { front_mm: 2000, rear_mm: 15_000, wheelbase_mm: 2000 }
  found = overhang(bogies, coach().sections[0].span(), 400 * meter)
  expect found.innermost.along == 8_500_000 and found.outermost.along == 20 * meter
}

test "bogies can't stand on a circle that's too small for them" {
  expect can_follow(coach().bogies, 7_072_000)
  expect not can_follow(coach().bogies, 7_071_000)
}

test "the body crosses the center line just beyond a pivot" {
  // That's √(7² + 1²) m from the middle, on any curve.
  (from_mm, to_mm, along) = each((0, 20_000, 2_928_933), (9000, 20_000, 17_071_067))
  expect place_at(coach().bogies, Span { from_mm, to_mm }, each(20, 400) * meter, 0) == along
}
