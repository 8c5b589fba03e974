import ./car { Span }
import ./movement { Movement }
import ./polygon { Polygon }
import ./samples { coach, curved_track, sideways }
import ./speeds { Band }
import ./track { Side }

type Radius = Int where 10 <= it <= 1000
type Across = Int where -2000 <= it <= 2000
type Meter = Int where 0 <= it <= 19

// The coach's cross sections between two places, which are whole meters from its front.
data Stretch { toward: Side, radius_m: Radius, ends: (Meter, Meter) }

fn Stretch.span(self) -> Span {
  Span { from_mm: 1000 * min(@ends.0, @ends.1), to_mm: 1000 * max(@ends.0, @ends.1) + 1000 }
}

fn Stretch.chord(self) -> Chord {
  Chord.of(coach().bogies, curved_track(@toward, @radius_m, 0))
}

fn Stretch.shifts(self) -> Sideways {
  band = Band { from_kmh: 0, to_kmh: 0, sway: sideways(0, 0) }
  Movement.of(coach(), @span(), @chord().track, band).overhang
}

// In micrometers. The pivots are 7 m from the middle, and the axles 1 m from the pivots.
fn Stretch.off_track(self, x: F64, along: F64) -> F64 {
  (sign, radius) = (F64(@toward.sign), F64(@radius_m) * 1e6)
  sign * (radius - ((radius * radius - 50e12).sqrt() - sign * x).hypot(along - 10e6))
}

// The model's tests are in millimeters, which is too coarse to see an edge bow.
test "no place on an edge is a micrometer outside its spread, anywhere in the stretch" (
  stretch: Stretch,
  xs: (Across, Across),
) {
  (start, end) = (xs.0 * 1000, xs.1 * 1000)
  ends = [Point { x: start, y: 0 }, Point { x: end, y: 1_000_000 }]
  points = stretch.chord().spread(ends, stretch.shifts(), ends)
  area = Polygon(polygon.convex_hull(points).map(at => points[at]))
  span = stretch.span()
  for along_mm in span.from_mm..=span.to_mm by 500 {
    for tenths in 0..=10 {
      x = stretch.off_track(F64(start + (end - start) / 10 * tenths), F64(along_mm * 1000))
      expect [x.floor(), x.ceil()].any(near => {
        area.holds(Point { x: to_coordinate(near), y: 100_000 * tenths })
      })
    }
  }
}

test "a place is found in the cross section that it passes through" (
  stretch: Stretch,
  x_mm: Across,
  quarters: u8,
) {
  (chord, shifts) = (stretch.chord(), stretch.shifts())
  place = Point { x: x_mm * 1000 - stretch.toward.sign * 2_500_000, y: 7 }
  path = [shifts.leftmost, shifts.rightmost].map(shift => chord.over_car(place, shift).x)
  share = F64(Int(quarters) % 5) / 4.0
  point = Point { x: path[0] + to_coordinate(F64(path[1] - path[0]) * share), y: 7 }
  shift = chord.shift_passing(place, shifts, share)
  expect shifts.leftmost <= shift <= shifts.rightmost

  // The point and the shift are both rounded to whole micrometers.
  expect chord.over_track(point, shift).distance_to(place) <= 2
}
