type Cell = Int where 0 <= it <= 12
type Extent = Int where 1 <= it <= 12
data Block { left: Cell, bottom: Cell, width: Extent, height: Extent }

fn outline(pairs: [(Int, Int)]) -> Polygon { Polygon(pairs.map(((x, y)) => Point { x, y })) }

fn rectangle(left: Int, bottom: Int, right: Int, top: Int) -> Polygon {
  outline([(left, bottom), (right, bottom), (right, top), (left, top)])
}

fn Block.polygon(self) -> Polygon {
  rectangle(@left * 1000, @bottom * 1000, (@left + @width) * 1000, (@bottom + @height) * 1000)
}

fn body() -> Polygon { rectangle(-1000, 0, 1000, 3000) }

fn gap_to(take solid: Polygon, is_opening: Bool = false) -> Int {
  nearest([body()], [Solid { outline: solid, is_opening }]).micrometers
}

test "a gap is from a corner of either outline to an edge of the other" {
  spike = Solid { outline: outline([(1200, 700), (2000, 0), (2000, 900)]) }
  expect nearest([body()], [spike])
    == Nearest { micrometers: 200, place: Point { x: 1200, y: 700 }, shape: 0 }
  slope = Solid { outline: outline([(100, 4550), (4100, 1550), (4100, 4550)]) }
  expect nearest([body()], [slope])
    == Nearest { micrometers: 700, place: Point { x: 1000, y: 3000 }, shape: 0 }
}

test "a tunnel is solid outside its outline" {
  expect gap_to(rectangle(-1300, -500, 1250, 4000), is_opening: true) == 250
  expect gap_to(rectangle(-1300, -500, 960, 4000), is_opening: true) == -40
  expect gap_to(rectangle(5000, -500, 9000, 4000), is_opening: true) == -6000
  expect gap_to(rectangle(-10, 1000, 10, 1020), is_opening: true) < -2000
}

test "touching is a gap of zero, and an overlap is negative" {
  expect gap_to(rectangle(1000, 0, 2000, 900)) == 0
  expect gap_to(rectangle(970, -500, 2000, 900)) == -30
}

test "an overlap is found where no edges cross" {
  expect gap_to(rectangle(-5, 1500, 5, 1510)) == -1000
  expect gap_to(rectangle(-2000, -9000, 2000, 9000)) == -2000
}

test "an overlap is found where neither outline has a corner inside the other" {
  expect gap_to(rectangle(-5000, 2800, 7000, 2810)) == -200
  expect gap_to(rectangle(700, 0, 2700, 3000)) == -300
}

test "two rectangles are as far apart as their sides say" (a: Block, b: Block) {
  across = max(a.left - b.left - b.width, b.left - a.left - a.width) * 1000
  up = max(a.bottom - b.bottom - b.height, b.bottom - a.bottom - a.height) * 1000
  found = nearest([a.polygon()], [Solid { outline: b.polygon() }]).micrometers
  if across >= 0 or up >= 0 {
    expect found == (max(across, 0).pow(2) + max(up, 0).pow(2)).isqrt()
  } else {
    expect max(across, up) <= found <= 0
  }
}

test "ruling pairs out by their boxes doesn't change the least gap" (
  shapes: [Block; 3],
  blocks: [Block; 3],
  is_opening: Bool,
) {
  solids = blocks.map(block => Solid { outline: block.polygon(), is_opening })
  alone =
    shapes.flat_map(shape => solids.map(solid => nearest([shape.polygon()], [solid]).micrometers))
  expect some(nearest(shapes.map(shape => shape.polygon()), solids).micrometers) == alone.min()
}

// The same rectangle, with enough corners along its sides to fill several runs.
fn Block.finely(self) -> Polygon {
  Polygon(@polygon().edges().flat_map(edge => List.filled_by(20, step => Point {
    x: edge.start.x + (edge.end.x - edge.start.x) / 20 * step,
    y: edge.start.y + (edge.end.y - edge.start.y) / 20 * step,
  })))
}

test "extra corners along an edge don't change a gap" (a: Block, b: Block, is_opening: Bool) {
  plain = nearest([a.polygon()], [Solid { outline: b.polygon(), is_opening }]).micrometers
  fine = nearest([a.finely()], [Solid { outline: b.finely(), is_opening }]).micrometers

  // The search for an overlap's depth halves edges down to a micrometer.
  expect (fine - plain).abs() <= if plain < 0 { 1 } else { 0 }
}

test "the nearest of many solids is found, wherever it is in the list" {
  near = each(0..60)
  solids = List.filled_by(60, index => Solid {
    outline: rectangle(if index == near { 1100 } else { 1200 + index }, 0, 2000, 10),
  })

  expect nearest([body()], solids).micrometers == 100
}

test "the quick test agrees with the gap" (
  ours: Block,
  theirs: Block,
  limit: Extent,
  is_opening: Bool,
) {
  solids: List<Solid> = [Solid { outline: theirs.polygon(), is_opening }]
  micrometers = nearest([ours.polygon()], solids).micrometers
  is_near = comes_within([ours.polygon()], solids, limit * 1000)
  expect is_near == (micrometers < limit * 1000)
}

test "the quick test finds edges that cross, and something that's deep inside" {
  expect comes_within([body()], [Solid { outline: rectangle(-5000, 900, 5000, 950) }], 1)
  expect comes_within([body()], [Solid { outline: rectangle(0, 900, 50, 950) }], 1)
}

test "a search that's limited gives the gap, or the limit if that's less" (
  ours: Block,
  theirs: Block,
  limit: Extent,
  is_opening: Bool,
) {
  solids: List<Solid> = [Solid { outline: theirs.polygon(), is_opening }]
  expect nearest([ours.polygon()], solids, limit * 500).micrometers
    == min(nearest([ours.polygon()], solids).micrometers, limit * 500)
}
