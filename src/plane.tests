fn segment(x1: Coordinate, y1: Coordinate, x2: Coordinate, y2: Coordinate) -> Segment {
  Segment { start: Point { x: x1, y: y1 }, end: Point { x: x2, y: y2 } }
}

test "gaps round down to whole millimeters, below zero too" {
  expect [50_000, 50_999, 999, 0, -1, -1000, -1001].map(whole_mm) == [50, 50, 0, 0, -1, -1, -2]
}

test "a distance is to the side of a segment, or to the nearer end" {
  level = segment(0, 0, 100, 0)
  expect level.distance_to(Point { x: 40, y: -7 }) == 7
  expect level.distance_to(Point { x: -3, y: 4 }) == 5
  expect level.distance_to(Point { x: 105, y: 12 }) == 13
  expect segment(0, 0, 100, 100).distance_to(Point { x: 0, y: 100 }) == 70  // 70.71
  expect segment(5, 5, 5, 5).distance_to(Point { x: 8, y: 9 }) == 5
}

test "the farthest corners don't overflow" {
  diagonal = segment(-max_coordinate, -max_coordinate, max_coordinate, max_coordinate)
  expect diagonal.distance_to(Point { x: -max_coordinate, y: max_coordinate }) == 1_414_213_562
}

test "a distance is within a micrometer of what floats give" (line: Segment, point: Point) {
  fraction = line.nearest_fraction(point)
  x = F64(line.start.x - point.x) + F64(line.end.x - line.start.x) * fraction
  y = F64(line.start.y - point.y) + F64(line.end.y - line.start.y) * fraction
  expect -0.001 < x.hypot(y) - F64(line.distance_to(point)) < 1.001
}

test "segments touch if they cross, meet or share a stretch" {
  level = segment(0, 0, 100, 0)
  expect level.touches(segment(50, -1, 50, 1))
  expect level.touches(segment(50, 0, 50, 1))
  expect level.touches(segment(20, 0, 120, 0))
  expect not level.touches(segment(101, -1, 101, 1))
  expect not level.touches(segment(101, 0, 120, 0))
}

test "boxes never promise more room than there is" (line: Segment, point: Point) {
  expect line.bounds().least_gap(Bounds.at(point)) <= line.distance_to(point)
}
