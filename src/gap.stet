// Measures the gap between some shapes and something solid, or how deeply they overlap.
import ./plane { Bounds, Point, Segment }
import ./polygon { Polygon }

// A tunnel's outline is an opening, so what's solid is everything outside it.
pub data Solid { outline: Polygon, is_opening: Bool = false }

// Where a gap is least. If there's an overlap, `micrometers` is minus the depth of the deepest
// place on either outline inside the other. `place` is on one of the two outlines, and `shape` is
// the index of the shape.
pub data Nearest { micrometers: Int, place: Point, shape: Size }

pub fn nearest(shapes: [Polygon], solids: [Solid]) -> Nearest {
  require shapes.size > 0, solids.size > 0

  var best = Nearest { micrometers: Int.max_value(), place: shapes[0].corners[0], shape: 0 }
  for index, shape in shapes {
    for solid in solids {
      if not solid.is_opening and shape.bounds.least_gap(solid.outline.bounds) >= best.micrometers {
        continue
      }

      best.measure(index, shape, solid)
    }
  }

  best
}

fn Solid.has(self, point: Point) -> Bool { @outline.encloses(point) != @is_opening }

fn Nearest.consider(edit self, micrometers: Int, place: Point, shape: Size) {
  if micrometers < @micrometers { self = Nearest { micrometers, place, shape } }
}

// Keeps the gap between this pair, if it's the least so far.
fn Nearest.measure(edit self, index: Size, shape: Polygon, solid: Solid) {
  var overlaps = solid.has(shape.corners[0]) or shape.encloses(solid.outline.corners[0])
  for wall_index in 0..solid.outline.corners.size {
    wall = solid.outline.edge(wall_index)
    if not @may_improve(wall.bounds(), shape.bounds) { continue }
    for edge_index in 0..shape.corners.size {
      edge = shape.edge(edge_index)
      if not @may_improve(wall.bounds(), edge.bounds()) { continue }
      if edge.touches(wall) { overlaps = true }

      // Every corner starts some edge, so this tries each corner against each edge.
      @consider(wall.distance_to(edge.start), edge.start, index)
      @consider(edge.distance_to(wall.start), wall.start, index)
    }
  }

  if not overlaps { return }
  @consider(0, shape.corners[0], index)
  @probe_outline(index, shape, solid)
  @probe_outline(index, solid.outline, Solid { outline: shape })
}

// Edges that touch always matter, since they may lead to a deeper overlap.
fn Nearest.may_improve(self, a: Bounds, b: Bounds) -> Bool { a.least_gap(b) < max(@micrometers, 1) }

fn Nearest.probe_outline(edit self, index: Size, outline: Polygon, solid: Solid) {
  for corner in outline.corners { @probe_point(index, corner, solid) }
  for edge_index in 0..outline.corners.size { @probe_edge(index, outline.edge(edge_index), solid) }
}

fn Nearest.probe_point(edit self, index: Size, point: Point, solid: Solid) {
  if not solid.has(point) { return }
  @consider(-solid.depth_limit(Segment { start: point, end: point }), point, index)
}

// The deepest place may be partway along an edge, as when a beam passes right through the body. So
// the edge is halved for as long as a part of it could be deeper than what's been found.
fn Nearest.probe_edge(edit self, index: Size, edge: Segment, solid: Solid) {
  if edge.length_squared() <= 2 { return }
  if not solid.is_opening and edge.bounds().least_gap(solid.outline.bounds) >= @micrometers {
    return
  }

  is_outside = not solid.has(edge.start)
    and not solid.outline.corners.size.any_below(wall => solid.outline.edge(wall).touches(edge))
  if is_outside or -solid.depth_limit(edge) >= @micrometers { return }

  middle = Point { x: (edge.start.x + edge.end.x) / 2, y: (edge.start.y + edge.end.y) / 2 }
  @probe_point(index, middle, solid)
  @probe_edge(index, Segment { start: edge.start, end: middle }, solid)
  @probe_edge(index, Segment { start: middle, end: edge.end }, solid)
}

// No place on the segment is farther than this from the outline, because its distance from any one
// wall is greatest at one of its ends.
fn Solid.depth_limit(self, segment: Segment) -> Int {
  var limit = Int.max_value()
  for index in 0..@outline.corners.size {
    wall = @outline.edge(index)
    if wall.bounds().least_gap(segment.bounds()) >= limit { continue }
    limit = min(limit, max(wall.distance_to(segment.start), wall.distance_to(segment.end)))
  }

  limit
}
