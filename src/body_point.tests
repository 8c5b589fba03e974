// The body points of whole cars are tested with their gaps, in envelope.tests and model.tests.

type Cell = Int where -5 <= it <= 5

test "no place on a segment is nearer to a box than the one that's found" (
  cells: [(Cell, Cell); 4],
) {
  points = cells.map(((x, y)) => to_point((x, y)))
  segment = Segment { start: points[0], end: points[1] }
  box = Bounds.at(points[2]).including(points[3])
  found = partway(segment, fraction_nearest_box(segment, box))
  for step in 0..=100 {
    other = partway(segment, F64(step) / 100.0)

    // Both places are rounded to whole micrometers.
    expect box.nearest_to(found).distance_to(found) <= box.nearest_to(other).distance_to(other) + 2
  }
}

test "a rung may be nearest to a box at either of its ends" {
  near = Segment { start: to_point((0, 1)), end: to_point((8, 1)) }
  far = Segment { start: to_point((3, 5)), end: to_point((11, 5)) }
  (first, last) = each((near, far), (far, near))
  expect share_nearest_box(first, last, Bounds.at(to_point((4, 0)))) == 0.5
}

test "no rung is nearer to a box than the one that's found" (cells: [(Cell, Cell); 5]) {
  points = cells.map(((x, y)) => to_point((x, y)))
  first = Segment { start: points[0], end: points[1] }
  last = Segment {
    start: points[2],
    end: Point {
      x: points[2].x + points[1].x - points[0].x,
      y: points[2].y + points[1].y - points[0].y,
    },
  }

  box = Bounds.at(points[3]).including(points[4])
  distances = (
    [share_nearest_box(first, last, box)] + List.filled_by(51, step => F64(step) / 50.0)
  ).map(share => {
    segment = rung(first, last, share)
    point = partway(segment, fraction_nearest_box(segment, box))
    box.nearest_to(point).distance_to(point)
  })

  // An outer rung is preferred by the allowance, and places are rounded to whole micrometers.
  expect distances.all(other => distances[0] <= other + rounding_allowance + 3)
}
