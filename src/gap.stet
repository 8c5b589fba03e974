// Measures the gap between some shapes and something solid, or how deeply they overlap.
import ./plane { Bounds, Point, Run, Segment }
import ./polygon { Polygon }

// A tunnel's outline is an opening, so what's solid is everything outside it.
pub data Solid { outline: Polygon, is_opening: Bool = false }

// Where a gap is least. If there's an overlap, `micrometers` is minus the depth of the deepest
// place on either outline inside the other. `place` is on one of the two outlines, and `shape` is
// the index of the shape.
pub data Nearest { micrometers: Int, place: Point, shape: Size }

// Two edges that don't touch are nearest at an end of one of them. Every corner starts some edge,
// so over two whole outlines it's enough to measure from the starts.
pub spec fn apart(edge: Segment, wall: Segment) -> Int {
  opaque

  claim result >= 0

  if edge.touches(wall) {
    0
  } else {
    min(wall.distance_to(edge.start), edge.distance_to(wall.start))
  }
}

// Whether every edge of the shape is at least this far from the wall.
pub spec fn clears_wall(shape: Polygon, wall: Segment, micrometers: Int) -> Bool {
  every index in 0..shape.corners.size { micrometers <= apart(shape.edge(index), wall) }
}

// Whether their edges are this far apart, and if there's any gap, neither is inside the other.
pub spec fn clears(shape: Polygon, solid: Solid, micrometers: Int) -> Bool {
  (micrometers <= 0 or not starts_inside(shape, solid))
    and every wall in 0..solid.outline.corners.size {
      clears_wall(shape, solid.outline.edge(wall), micrometers)
    }
}

// Whether a corner of either is inside the other. That finds an overlap in which no edges cross.
fn starts_inside(shape: Polygon, solid: Solid) -> Bool {
  claim never panics
  claim if result { shape.bounds.least_gap(solid.bounds()) <= 0 }

  solid.has(shape.corners[0]) or shape.encloses(solid.outline.corners[0])
}

// A gap that's wider than `most` is given as that, which saves measuring what's farther away.
pub fn nearest(shapes: [Polygon], solids: [Solid], most: Int = Int.max_value()) -> Nearest {
  require shapes.size > 0, solids.size > 0

  // Ruling edges out by their boxes never misses a nearer pair.
  claim every shape in shapes {
    every solid in solids { clears(shape, solid, result.micrometers) }
  }

  runs = plane.runs_of(solids.size, index => solids[index].bounds())
  var everything = runs[0].bounds
  for rank, run in runs {
    invariant every done in runs[..rank] { everything.holds(done.bounds) }

    everything = everything.union(run.bounds)
  }

  prove every solid in solids { everything.holds(solid.bounds()) }
  start = min(most, beyond_least(shapes, solids, everything))
  var best = Nearest { micrometers: start, place: shapes[0].corners[0], shape: 0 }
  for index, shape in shapes {
    invariant every done in shapes[..index] {
      every solid in solids { clears(done, solid, best.micrometers) }
    }

    if best.may_beat(shape.bounds, everything) { best.measure_all(index, shape, solids, runs) }
  }

  best
}

// A distance that's more than the least gap, from a pair that's likely to be near. A search that
// starts from it rules out more by their boxes, and still ends at the same place.
fn beyond_least(shapes: [Polygon], solids: [Solid], everything: Bounds) -> Int {
  shape = shapes.min_by(shape => shape.bounds.least_gap(everything)) else panic("there's a shape")
  solid =
    solids.min_by(solid => solid.bounds().least_gap(shape.bounds)) else panic("there's a solid")
  var found = Nearest { micrometers: Int.max_value(), place: shape.corners[0], shape: 0 }
  for walls in solid.outline.runs { _ = found.measure_walls(0, shape, solid.outline, walls) }
  found.micrometers + 1
}

// Whether some shape is nearer than this to a solid. It stops at the first, and doesn't work out
// how deep an overlap is.
pub fn comes_within(shapes: [Polygon], solids: [Solid], micrometers: Int) -> Bool {
  require micrometers > 0
  claim if result {
    any shape in shapes {
      any solid in solids { not clears(shape, solid, micrometers) }
    }
  }

  runs = plane.runs_of(solids.size, index => solids[index].bounds())
  shapes.any(shape => runs.any(run => {
    shape.bounds.least_gap(run.bounds) < micrometers
      and any at in run.start..run.end { is_too_near(shape, solids[at], micrometers) }
  }))
}

fn is_too_near(shape: Polygon, solid: Solid, micrometers: Int) -> Bool {
  require micrometers > 0
  claim if result { not clears(shape, solid, micrometers) }

  if shape.bounds.least_gap(solid.bounds()) >= micrometers { return false }
  starts_inside(shape, solid)
    or any index in 0..shape.corners.size { is_near(shape.edge(index), solid, micrometers) }
}

fn is_near(edge: Segment, solid: Solid, micrometers: Int) -> Bool {
  require micrometers > 0
  claim if result {
    any wall in 0..solid.outline.corners.size {
      apart(edge, solid.outline.edge(wall)) < micrometers
    }
  }

  solid.outline.any_edge_near(edge.bounds(), micrometers, wall => {
    edge.touches(wall)
      or min(wall.distance_to(edge.start), edge.distance_to(wall.start)) < micrometers
  })
}

// Keeps the gap from this shape to any of the solids, if it's the least so far.
fn Nearest.measure_all(edit self, index: Size, shape: Polygon, solids: [Solid], runs: [Run]) {
  proved require plane.are_runs_of(runs, solids.size)
  proved require every run in runs {
    every at in run.start..run.end { run.bounds.holds(solids[at].bounds()) }
  }

  claim @micrometers <= old @micrometers
  claim every solid in solids { clears(shape, solid, @micrometers) }

  for rank, run in runs {
    invariant every done in runs[..rank] {
      every at in done.start..done.end { clears(shape, solids[at], @micrometers) }
    }

    if not @may_beat(shape.bounds, run.bounds) { continue }
    spec before = @micrometers
    for at in run.start..run.end {
      invariant @micrometers <= before
      invariant every done in run.start..at { clears(shape, solids[done], @micrometers) }

      solid = solids[at]
      if @may_beat(shape.bounds, solid.bounds()) { @measure(index, shape, solid) }
    }
  }
}

// An edge that's ruled out by its box is at least as far away as that box.
proof fn far_edges(edge: Segment, wall: Segment) {
  about apart(edge, wall)
  claim edge.bounds().least_gap(wall.bounds()) <= apart(edge, wall)

  // One for each of the two distances.
  plane.boxes_are_no_farther(edge, wall.start)
  plane.boxes_are_no_farther(wall, edge.start)
}

fn Solid.has(self, point: Point) -> Bool { @outline.encloses(point) != @is_opening }

fn Solid.bounds(self) -> Bounds {
  if @is_opening { plane.everywhere } else { @outline.bounds }
}

fn Nearest.consider(edit self, micrometers: Int, place: Point, shape: Size) {
  if micrometers < @micrometers { self = Nearest { micrometers, place, shape } }
}

// Whether what's in these boxes could have a smaller gap, or a deeper overlap.
fn Nearest.may_beat(self, a: Bounds, b: Bounds) -> Bool { a.least_gap(b) < @micrometers }

// Edges that touch always matter, since they may lead to a deeper overlap.
fn Nearest.edges_matter(self, a: Bounds, b: Bounds) -> Bool {
  a.least_gap(b) < max(@micrometers, 1)
}

// Keeps the gap between this pair, if it's the least so far.
fn Nearest.measure(edit self, index: Size, shape: Polygon, solid: Solid) {
  claim @micrometers <= old @micrometers
  claim clears(shape, solid, @micrometers)

  var overlaps = starts_inside(shape, solid)
  for rank, walls in solid.outline.runs {
    invariant overlaps or every done in solid.outline.runs[..rank] {
      every wall in done.start..done.end {
        clears_wall(shape, solid.outline.edge(wall), @micrometers)
      }
    }

    if @measure_walls(index, shape, solid.outline, walls) { overlaps = true }
  }

  if not overlaps { return }
  @consider(0, shape.corners[0], index)
  @probe_outline(index, shape, solid)
  @probe_outline(index, solid.outline, Solid { outline: shape })
}

// Returns whether one of these walls touches the shape.
fn Nearest.measure_walls(
  edit self,
  index: Size,
  shape: Polygon,
  outline: Polygon,
  walls: Run,
) -> Bool {
  proved require outline.runs.has(walls)
  claim @micrometers <= old @micrometers
  claim result
    or every wall in walls.start..walls.end { clears_wall(shape, outline.edge(wall), @micrometers) }

  if not @edges_matter(walls.bounds, shape.bounds) { return false }
  var touches = false
  for rank, edges in shape.runs {
    invariant touches or every done in shape.runs[..rank] {
      every wall in walls.start..walls.end {
        clears_run(shape, done, outline.edge(wall), @micrometers)
      }
    }

    if not @edges_matter(walls.bounds, edges.bounds) { continue }
    spec before = @micrometers
    spec touched = touches
    for wall in walls.start..walls.end {
      invariant @micrometers <= before, touches or not touched
      invariant touches or every done in walls.start..wall {
        clears_run(shape, edges, outline.edge(done), @micrometers)
      }

      if @measure_wall(index, shape, edges, outline.edge(wall)) { touches = true }
    }
  }

  touches
}

spec fn clears_run(shape: Polygon, edges: Run, wall: Segment, micrometers: Int) -> Bool {
  every index in edges.start..min(edges.end, shape.corners.size) {
    micrometers <= apart(shape.edge(index), wall)
  }
}

// Returns whether the wall touches one of these edges.
fn Nearest.measure_wall(edit self, index: Size, shape: Polygon, edges: Run, wall: Segment) -> Bool {
  proved require shape.runs.has(edges)
  claim @micrometers <= old @micrometers
  claim result or clears_run(shape, edges, wall, @micrometers)

  if not @edges_matter(wall.bounds(), edges.bounds) { return false }
  var touches = false
  for edge_index in edges.start..edges.end {
    invariant touches
      or every done in edges.start..edge_index { @micrometers <= apart(shape.edge(done), wall) }

    edge = shape.edge(edge_index)
    if not @edges_matter(wall.bounds(), edge.bounds()) { continue }
    if edge.touches(wall) { touches = true }
    if @micrometers <= 0 { continue }

    // Every corner starts some edge, so this tries each corner against each edge.
    @consider(wall.distance_to(edge.start), edge.start, index)
    @consider(edge.distance_to(wall.start), wall.start, index)
  }

  touches
}

// Looks for the place on an outline that's deepest inside the solid.
fn Nearest.probe_outline(edit self, index: Size, outline: Polygon, solid: Solid) {
  claim @micrometers <= old @micrometers

  for run in outline.runs {
    if not @may_beat(run.bounds, solid.bounds()) { continue }
    for corner in outline.corners[run.start..run.end] { @probe_point(index, corner, solid) }
  }

  for run in outline.runs {
    if not @may_beat(run.bounds, solid.bounds()) { continue }
    for edge in run.start..run.end { @probe_edge(index, outline.edge(edge), solid) }
  }
}

fn Nearest.probe_point(edit self, index: Size, point: Point, solid: Solid) {
  claim @micrometers <= old @micrometers

  if not solid.has(point) or @is_no_deeper(Segment { start: point, end: point }, solid) { return }
  depth = solid.outline.edges().map(wall => wall.distance_to(point)).min()
    else panic("an outline has edges")
  @consider(-depth, point, index)
}

// The deepest place may be partway along an edge, as when a beam passes right through the body. So
// the edge is halved for as long as a part of it could be deeper than what's been found.
fn Nearest.probe_edge(edit self, index: Size, edge: Segment, solid: Solid) {
  claim @micrometers <= old @micrometers

  if edge.length_squared() <= 2 or not @may_beat(edge.bounds(), solid.bounds()) { return }
  is_outside = not solid.has(edge.start)
    and not solid.outline.any_edge_near(edge.bounds(), 0, wall => wall.touches(edge))
  if is_outside or @is_no_deeper(edge, solid) { return }

  middle = Point { x: (edge.start.x + edge.end.x) / 2, y: (edge.start.y + edge.end.y) / 2 }
  @probe_point(index, middle, solid)
  @probe_edge(index, Segment { start: edge.start, end: middle }, solid)
  @probe_edge(index, Segment { start: middle, end: edge.end }, solid)
}

// Whether one wall is within the depth that's been found of the whole segment. Its ends settle
// that, because a segment's distance from a wall is greatest at one of them.
fn Nearest.is_no_deeper(self, segment: Segment, solid: Solid) -> Bool {
  depth = -@micrometers
  solid.outline.any_edge_near(
    segment.bounds(),
    depth,
    wall => wall.distance_to(segment.start) <= depth and wall.distance_to(segment.end) <= depth,
  )
}
