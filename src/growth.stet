// The area that a car can sweep at any stage of growing, which clears many amounts at once.
//
// It has to hold the shapes that `sweep` makes at each stage, to the micrometer, or an amount could
// be cleared that the ordinary check would fail. It should also add nothing where nothing moves,
// since a gap that it reads as too small has to be checked one amount at a time.
part of envelope

// One step of a plan grew `small` into `large`. Returns none if the car is so wide, for its curve,
// that the stages between can't be bounded.
pub fn sweep_growth(
  small: Car,
  large: Car,
  track: Track,
  band: Band,
  facing: Facing,
) -> List<Polygon>? {
  (before, after) = (Chord.of(small.bogies, track), Chord.of(large.bogies, track))
  var shapes = List<Polygon>()
  for index, section in small.sections {
    grown = large.sections[index]
    growing = GrowingSection {
      first: Polygon(section.corners(facing)),
      last: Polygon(grown.corners(facing)),
      before,
      after,
      tilt: Turn.by(track.tilt_angle()),
      movement: either(
        Movement.of(small, section.span(), track, band),
        Movement.of(large, grown.span(), track, band),
      ),
    }

    shapes.append(try growing.sweep())
  }

  shapes
}

// One section's outline and its car's chord, at the first stage and at the last. `movement` covers
// every stage.
data GrowingSection {
  first: Polygon,
  last: Polygon,
  before: Chord,
  after: Chord,
  tilt: Turn,
  movement: Movement,
}

fn GrowingSection.sweep(self) -> List<Polygon>? {
  poses = Poses.of(@first.corners + @last.corners, @movement, @after.track)

  // Whatever is wholly inside the body at some stage is inside this outline, or meets an edge.
  outline = Polygon(@first.corners.map(point => {
    @after.over_track(poses.first[0].place(point, @tilt), @movement.overhang.leftmost)
  }))

  var shapes: List<Polygon> = [outline]
  rounding = @rounding()
  for edge in 0..@first.corners.size {
    (from, to) = (@first.edge(edge), @last.edge(edge))
    for ends in parts_of(from, to, @movement) {
      shapes.append(try @sweep_edge(ends, from != to, poses.steps, rounding))
    }
  }

  shapes
}

// In micrometers. A rotated point is rounded, both here and at the stage between.
fn GrowingSection.rounding(self) -> Int {
  is_exact = @first.corners == @last.corners or is_upright(@movement, @after.track)
  if is_exact { 0 } else { 2 * rounding_allowance }
}

// A convex piece for each part of the roll, which holds the edge that has these ends. `moves` is
// whether the growth moves that edge.
fn GrowingSection.sweep_edge(
  self,
  ends: [Point],
  moves: Bool,
  steps: [RollStep],
  rounding: Int,
) -> List<Polygon>? {
  overhang = @movement.overhang
  var shapes = List<Polygon>()
  for step in steps {
    whole = placed_in(step.whole, ends, @tilt)
    sideways = try @after.stray(@before, whole, overhang, moves)
    for part in step.parts {
      placed = placed_in(part.poses, ends, @tilt)
      spread = hull(@after.spread(placed, overhang, whole, part.overhang_margin))
      shapes.push(Polygon(padded(spread, sideways + rounding, rounding)))
    }
  }

  shapes
}

// As a car is lengthened, a place between its pivots only moves in and any other only moves out. So
// the overhang of a stage between is within those of the first and the last.
fn either(first: Movement, last: Movement) -> Movement {
  overhang = Sideways {
    leftmost: min(first.overhang.leftmost, last.overhang.leftmost),
    rightmost: max(first.overhang.rightmost, last.overhang.rightmost),
  }

  Movement { ..last, overhang }
}

// The ends of the parts that `split_edges` cuts an edge into. The cut slides along the edge as that
// moves, so these overlap by as far as it can go. The edge's ends move steadily, so the first and
// last stages are enough.
fn parts_of(first: Segment, last: Segment, movement: Movement) -> List<List<Point>> {
  center = Point { x: 0, y: movement.roll_center }
  cut = first.nearest_fraction(center)
  slide = cut_slide(first, last, center)
  if movement.roll.is_still() or cut - slide <= 0.0 or cut + slide >= 1.0 {
    return [ends_of(first, last, 0.0, 1.0)]
  }

  [ends_of(first, last, 0.0, cut + slide), ends_of(first, last, cut - slide, 1.0)]
}

// The most that an edge's nearest place to the center can slide, as a fraction of its length. That
// place is at u·v / |u|², where u is the edge and v runs from its start to the center.
fn cut_slide(first: Segment, last: Segment, center: Point) -> F64 {
  v_change = F64((last.start.x - first.start.x).abs())
  u_change = F64((last.end.x - last.start.x - (first.end.x - first.start.x)).abs())
  least_u = F64(first.start.distance_to(first.end)) - u_change
  most_v = F64(first.start.distance_to(center) + 1) + v_change
  if least_u <= 0.0 { 1.0 } else { (v_change + most_v * u_change / least_u) / least_u }
}

fn ends_of(first: Segment, last: Segment, from: F64, to: F64) -> List<Point> {
  edges: List<Segment> = if first == last { [first] } else { [first, last] }
  edges.flat_map(edge => [partway(edge, from), partway(edge, to)])
}

fn padded(take corners: List<Point>, x: Int, y: Int) -> List<Point> {
  if x == 0 and y == 0 { return corners }
  hull(corners.flat_map(corner => {
    [(-x, -y), (x, -y), (x, y), (-x, y)].map(((right, up)) => Point {
      x: corner.x + right,
      y: corner.y + up,
    })
  }))
}
