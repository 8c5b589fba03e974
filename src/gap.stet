// Measures the gap between some shapes and something solid, or how deeply they overlap.
import ./plane { Bounds, Point, Run, Segment }
import ./polygon { Polygon }

// A tunnel's outline is an opening, so what's solid is everything outside it.
pub data Solid { outline: Polygon, is_opening: Bool = false }

// Where a gap is least. If there's an overlap, `micrometers` is minus the depth of the deepest
// place on either outline inside the other. `place` is on one of the two outlines, and `shape` is
// the index of the shape.
pub data Nearest { micrometers: Int, place: Point, shape: Size }

pub fn nearest(shapes: [Polygon], solids: [Solid]) -> Nearest {
  require shapes.size > 0, solids.size > 0

  runs = plane.runs_of(solids.size, index => solids[index].bounds())
  var everything = runs[0].bounds
  for run in runs { everything = everything.union(run.bounds) }

  var best = Nearest { micrometers: Int.max_value(), place: shapes[0].corners[0], shape: 0 }
  for index, shape in shapes {
    if not best.may_beat(shape.bounds, everything) { continue }
    for run in runs {
      if not best.may_beat(shape.bounds, run.bounds) { continue }
      for solid in solids[run.start..run.end] {
        if best.may_beat(shape.bounds, solid.bounds()) { best.measure(index, shape, solid) }
      }
    }
  }

  best
}

fn Solid.has(self, point: Point) -> Bool { @outline.encloses(point) != @is_opening }

fn Solid.bounds(self) -> Bounds {
  if @is_opening { plane.everywhere } else { @outline.bounds }
}

fn Nearest.consider(edit self, micrometers: Int, place: Point, shape: Size) {
  if micrometers < @micrometers { self = Nearest { micrometers, place, shape } }
}

// Whether what's in these boxes could have a smaller gap, or a deeper overlap.
fn Nearest.may_beat(self, a: Bounds, b: Bounds) -> Bool { a.least_gap(b) < @micrometers }

// Edges that touch always matter, since they may lead to a deeper overlap.
fn Nearest.edges_matter(self, a: Bounds, b: Bounds) -> Bool {
  a.least_gap(b) < max(@micrometers, 1)
}

// Keeps the gap between this pair, if it's the least so far.
fn Nearest.measure(edit self, index: Size, shape: Polygon, solid: Solid) {
  var overlaps = solid.has(shape.corners[0]) or shape.encloses(solid.outline.corners[0])
  for walls in solid.outline.runs {
    if not @edges_matter(walls.bounds, shape.bounds) { continue }
    for edges in shape.runs {
      if not @edges_matter(walls.bounds, edges.bounds) { continue }
      for wall in walls.start..walls.end {
        if @measure_wall(index, shape, edges, solid.outline.edge(wall)) { overlaps = true }
      }
    }
  }

  if not overlaps { return }
  @consider(0, shape.corners[0], index)
  @probe_outline(index, shape, solid)
  @probe_outline(index, solid.outline, Solid { outline: shape })
}

// Returns whether the wall touches one of these edges.
fn Nearest.measure_wall(edit self, index: Size, shape: Polygon, edges: Run, wall: Segment) -> Bool {
  if not @edges_matter(wall.bounds(), edges.bounds) { return false }
  var touches = false
  for edge_index in edges.start..edges.end {
    edge = shape.edge(edge_index)
    if not @edges_matter(wall.bounds(), edge.bounds()) { continue }
    if edge.touches(wall) { touches = true }
    if @micrometers <= 0 { continue }

    // Every corner starts some edge, so this tries each corner against each edge.
    @consider(wall.distance_to(edge.start), edge.start, index)
    @consider(edge.distance_to(wall.start), wall.start, index)
  }

  touches
}

// Looks for the place on an outline that's deepest inside the solid.
fn Nearest.probe_outline(edit self, index: Size, outline: Polygon, solid: Solid) {
  for run in outline.runs {
    if not @may_beat(run.bounds, solid.bounds()) { continue }
    for corner in outline.corners[run.start..run.end] { @probe_point(index, corner, solid) }
  }

  for run in outline.runs {
    if not @may_beat(run.bounds, solid.bounds()) { continue }
    for edge in run.start..run.end { @probe_edge(index, outline.edge(edge), solid) }
  }
}

fn Nearest.probe_point(edit self, index: Size, point: Point, solid: Solid) {
  if not solid.has(point) or @is_no_deeper(Segment { start: point, end: point }, solid) { return }
  depth = solid.outline.edges().map(wall => wall.distance_to(point)).min()
    else panic("an outline has edges")
  @consider(-depth, point, index)
}

// The deepest place may be partway along an edge, as when a beam passes right through the body. So
// the edge is halved for as long as a part of it could be deeper than what's been found.
fn Nearest.probe_edge(edit self, index: Size, edge: Segment, solid: Solid) {
  if edge.length_squared() <= 2 or not @may_beat(edge.bounds(), solid.bounds()) { return }
  is_outside = not solid.has(edge.start)
    and not solid.outline.any_edge_near(edge.bounds(), 0, wall => wall.touches(edge))
  if is_outside or @is_no_deeper(edge, solid) { return }

  middle = Point { x: (edge.start.x + edge.end.x) / 2, y: (edge.start.y + edge.end.y) / 2 }
  @probe_point(index, middle, solid)
  @probe_edge(index, Segment { start: edge.start, end: middle }, solid)
  @probe_edge(index, Segment { start: middle, end: edge.end }, solid)
}

// Whether one wall is within the depth that's been found of the whole segment. Its ends settle
// that, because a segment's distance from a wall is greatest at one of them.
fn Nearest.is_no_deeper(self, segment: Segment, solid: Solid) -> Bool {
  depth = -@micrometers
  solid.outline.any_edge_near(
    segment.bounds(),
    depth,
    wall => wall.distance_to(segment.start) <= depth and wall.distance_to(segment.end) <= depth,
  )
}
