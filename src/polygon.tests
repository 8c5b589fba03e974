// A small grid, so that generated corners often coincide or line up.
type Cell = Int where 0 <= it <= 4

fn points(pairs: [(Int, Int)]) -> List<Point> { pairs.map(((x, y)) => Point { x, y }) }

test "a concave outline doesn't enclose its notch" {
  corners = points([(0, 0), (30, 0), (30, 30), (20, 30), (20, 10), (10, 10), (10, 30), (0, 30)])
  outline = Polygon(if each(false, true) { corners.reversed() } else { corners })
  expect points([(5, 20), (25, 20), (15, 5), (5, 10)]).all(point => outline.encloses(point))
  expect not points([(15, 20), (-1, 10), (31, 10), (15, 30)]).any(point => outline.encloses(point))
}

test "an outline may repeat a corner, or have one along a straight edge" {
  expect is_simple(points([(0, 0), (9, 0), (0, 9)]))
  expect is_simple(points([(0, 0), (9, 0), (9, 0), (9, 9), (0, 9), (0, 0)]))
  expect is_simple(points([(0, 0), (3, 0), (6, 0), (9, 0), (0, 9)]))
}

test "an outline that has no area, crosses itself or doubles back isn't simple" {
  expect not is_simple([])
  expect not is_simple(points([(0, 0), (9, 9)]))
  expect not is_simple(points([(0, 0), (4, 4), (9, 9)]))
  expect not is_simple(points([(0, 0), (3, 0), (6, 0), (9, 0)]))
  expect not is_simple(points([(0, 0), (9, 9), (9, 0), (0, 9)]))
  expect not is_simple(points([(0, 0), (9, 0), (5, 0), (5, 9)]))
  expect not is_simple(points([(0, 0), (8, 0), (8, 8), (4, 0), (0, 8)]))
}

// A ring of sixteen corners, of which one is moved to anywhere on the grid. So there's often just
// one pair of edges that touch, and they may be far apart in the list.
test "an outline is simple if no edge touches any but its neighbors" {
  ring = [0, 1, 2, 3].flat_map(side => [0, 1, 2, 3].map(step => {
    [(step, 0), (4, step), (4 - step, 4), (0, 4 - step)][side]
  }))

  for moved in 0..16 {
    for x in -1..=9 {
      for y in -1..=9 {
        var corners = points(ring.map(spot => (2 * spot.0, 2 * spot.1)))
        corners[moved] = Point { x, y }
        edges = Polygon(corners).edges().filter(edge => edge.start != edge.end)
        count = edges.size
        is_apart = every a in 0..count {
          every steps in 2..count - 1 { not edges[a].touches(edges[(a + steps) % count]) }
        }

        expect is_simple(corners) == is_apart
      }
    }
  }
}

test "a hull leaves no point outside" (
  first: (Cell, Cell),
  second: (Cell, Cell),
  rest: List<(Cell, Cell)>,
) {
  all = ([first, second] + rest).map(((x, y)) => Point { x, y })
  hull = Polygon(convex_hull(all).map(index => all[index]))
  expect hull.bounds == Polygon(all).bounds
  for index in 0..hull.corners.size { expect all.all(point => hull.edge(index).cross(point) >= 0) }
}
