// Closed outlines, which may be concave and may run either way around.
import ./plane { Bounds, Point, Run, Segment }

// An edge runs from each corner to the next, and from the last back to the first. `runs` groups the
// edges.
pub type Polygon {
  pub readonly corners: List<Point>,
  pub readonly bounds: Bounds,
  pub readonly runs: List<Run>,
} where corners.size > 0
  // A search can rule out edges by these boxes, since none is outside them.
  claim every corner in @corners { @bounds.has(corner) }
  claim plane.are_runs_of(@runs, @corners.size)
  claim every run in @runs {
    every index in run.start..run.end {
      index < @corners.size
        and run.bounds.has(@corners[index])
        and run.bounds.has(@corners[if index + 1 < @corners.size { index + 1 } else { 0 }])
    }
  }

pub fn Polygon.new(take corners: List<Point>) -> Polygon {
  require corners.size > 0
  claim result.corners == old corners

  var bounds = Bounds.at(corners[0])
  for corner in corners { bounds = bounds.including(corner) }

  runs = plane.runs_of(
    corners.size,
    index => Bounds.at(corners[index]).including(corners[(index + 1) % corners.size]),
  )
  Polygon { corners, bounds, runs }
}

// The index of the corner at which this edge ends.
pub fn Polygon.after(self, index: Size) -> Size {
  if index + 1 < @corners.size { index + 1 } else { 0 }
}

pub fn Polygon.edge(self, index: Size) -> Segment {
  claim result.start == @corners[index]
  claim result.end == if index == @corners.size - 1 { @corners[0] } else { @corners[index + 1] }

  Segment { start: @corners[index], end: @corners[@after(index)] }
}

// Whether the point is inside. The answer for a point on an edge may go either way.
pub fn Polygon.encloses(self, point: Point) -> Bool {
  if @bounds.least_gap(Bounds.at(point)) > 0 { return false }

  // A ray from a point inside crosses the outline an odd number of times.
  var is_inside = false
  for run in @runs {
    if point.y < run.bounds.bottom or point.y > run.bounds.top { continue }
    for index in run.start..run.end {
      edge = @edge(index)
      rises_past = edge.end.y > point.y
      if rises_past != (edge.start.y > point.y) and rises_past == (edge.cross(point) > 0) {
        is_inside = not is_inside
      }
    }
  }

  is_inside
}

// Whether the point is inside, or exactly on an edge.
pub fn Polygon.holds(self, point: Point) -> Bool {
  spot = Segment { start: point, end: point }
  @encloses(point) or @any_edge_near(spot.bounds(), 0, edge => edge.touches(spot))
}

// Whether an edge passes the test, of those whose boxes come within `reach` of this one.
pub fn Polygon.any_edge_near(
  self,
  bounds: Bounds,
  reach: Int,
  passes: fn(Segment) -> Bool,
) -> Bool {
  for run in @runs {
    if run.bounds.least_gap(bounds) > reach { continue }
    for index in run.start..run.end {
      edge = @edge(index)
      if edge.bounds().least_gap(bounds) <= reach and passes(edge) { return true }
    }
  }

  false
}

pub fn Polygon.edges(self) -> List<Segment> { List.filled_by(@corners.size, index => @edge(index)) }

// Whether the corners go once around some area, with no edge touching any but its two neighbors.
// A corner may be given twice in a row, as when a drawing ends by repeating its first.
pub fn is_simple(corners: [Point]) -> Bool {
  var edges = List<Segment>()
  for index, start in corners {
    end = corners[(index + 1) % corners.size]
    if start != end { edges.push(Segment { start, end }) }
  }

  if edges.size < 3 { return false }
  if edges.size == 3 { return edges[0].cross(edges[1].end) != 0 }

  // Going from left to right, an edge only has to be tried against those that begin within its
  // width.
  order = List.filled_by(edges.size, index => index).sorted_by(index => edges[index].bounds().left)
  for rank, index in order {
    for other in order[rank + 1..] {
      if edges[other].bounds().left > edges[index].bounds().right { break }
      apart = (index - other).abs()
      if 1 < apart < edges.size - 1 and edges[index].touches(edges[other]) { return false }
    }
  }

  true
}

// The indexes of the points at the corners of their convex hull, counterclockwise.
pub fn convex_hull(points: [Point]) -> List<Int> {
  order = List
    .filled_by(points.size, index => index)
    .sorted_by(index => (points[index].x, points[index].y))
  lower_side(points, order) + lower_side(points, order.reversed())
}

// Takes the points in order and keeps those at which the path turns left. The last is dropped,
// since the other side begins with it.
fn lower_side(points: [Point], order: [Int]) -> List<Int> {
  var side = List<Int>()
  for index in order {
    while side.size >= 2 {
      last = Segment { start: points[side[side.size - 2]], end: points[side[side.size - 1]] }
      if last.cross(points[index]) > 0 { break }
      _ = side.pop()
    }

    side.push(index)
  }

  _ = side.pop()
  side
}
