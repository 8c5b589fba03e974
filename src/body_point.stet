// Works back from a gap to the place on the car that has it.
//
// A gap is measured from one of the envelope's shapes. That shape's source gives a section, an edge
// and a range of poses, and a search among those finds the point that comes nearest.
part of envelope

// A place on the body, in the millimeters of its drawing.
pub data BodyPoint {
  section: Name,
  nearest_corner: Name,
  at: (Int, Int),
  part: Part,
  from_front_mm: Int,
  turned: Bool = false,  // whether the car comes nearest when it's turned around
}

pub type Part = front_end | middle | rear_end | between

pub BodyPoint is Json

// How near an edge gets to a place, with the point that does so and the pose that it takes. `share`
// is of the way from the leftmost overhang to the rightmost.
data Approach { distance: Int, drawn: Point, pose: Pose, share: F64 }

// The place on the car that comes nearest, given a gap that was measured from these shapes to the
// solids.
pub fn Envelope.body_point(self, car: Car, nearest: Nearest, solids: [Solid]) -> BodyPoint {
  claim any section in car.sections {
    section.name == result.section and section.from_mm <= result.from_front_mm <= section.to_mm
  }

  claim result.turned == (@facing is :turned)

  section = car.sections[@sections[nearest.shape]]
  (point, shift) = @nearest_approach(section, nearest, solids)
  drawn = @facing.apply(point)
  along = movement.place_shifted_by(car.bogies, section.span(), @chord.track.bend, shift)
  corner = section.outline.min_by(corner => to_point(corner.at).distance_to(drawn))
    else panic("an outline has corners")
  BodyPoint {
    section: section.name,
    nearest_corner: corner.name,
    at: (nearest_mm(drawn.x), nearest_mm(drawn.y)),
    part: part_at(car, along),
    from_front_mm: nearest_mm(along),
    turned: @facing is :turned,
  }
}

// The point that comes nearest, on the outline as it faces, and the overhang with which it does.
fn Envelope.nearest_approach(
  self,
  section: Section,
  nearest: Nearest,
  solids: [Solid],
) -> (Point, Int) {
  shape = @shapes[nearest.shape]
  source = @sources[nearest.shape]
  sides = shape.edges()
  index = sides.find_min_by(side => side.distance_to(nearest.place)) else panic("a shape has edges")
  surface = partway(sides[index], sides[index].nearest_fraction(nearest.place))
  drawn = outline_to_sweep(section.corners(@facing), source.roll, source.least.roll_center)
  edge = source.edge else drawn.edge(index)
  (outermost, shift) = @approach(source, edge, surface)
  is_inside = nearest.micrometers < 0 and surface != nearest.place
  if not is_inside or source.edge is none { return (outermost.drawn, shift) }

  // Something that's inside the swept area may only be hit on the way to its surface, as when a
  // thin part swings right past it.
  tilt = Turn.by(@chord.track.tilt_angle())
  posed = drawn.corners.map(point => @chord.over_track(outermost.pose.place(point, tilt), shift))
  if gap.nearest([Polygon(posed)], solids).micrometers <= 0 { return (outermost.drawn, shift) }
  (within, its_shift) = @approach(source, edge, nearest.place)
  (within.drawn, its_shift)
}

// Finds the pose and the overhang that bring an edge nearest to a place.
fn Envelope.approach(self, source: Source, edge: Segment, place: Point) -> (Approach, Int) {
  path = Segment {
    start: over_rails(place, source.overhang.leftmost, @chord),
    end: over_rails(place, source.overhang.rightmost, @chord),
  }

  found = source.approach(edge, path)
  (found, @chord.shift_passing(place, source.overhang, found.share))
}

// Where a place passes through the cross section with this overhang, measured along and square to
// the plane of the rails.
fn over_rails(place: Point, shift: Int, chord: Chord) -> Point {
  level = chord.over_car(place, shift)
  (x, y) = Turn.by(chord.track.tilt_angle()).reversed().apply(F64(level.x), F64(level.y))
  Point { x: to_coordinate(x), y: to_coordinate(y) }
}

// Finds the pose that brings an edge nearest to the path that a place takes over the rails, as the
// car passes it. A step of the roll is so short that the distance falls and then rises along it, so
// a third can be ruled out at a time.
fn Source.approach(self, edge: Segment, path: Segment) -> Approach {
  at_start = @approach_at(0.0, edge, path)
  if @least.roll == @most.roll { return at_start }
  at_end = @approach_at(1.0, edge, path)
  best = if at_end.distance < at_start.distance { at_end } else { at_start }
  if best.distance <= rounding_allowance + @overhang_margin { return best }

  var low = 0.0, high = 1.0
  while high - low > 0.001 {
    third = (high - low) / 3.0
    earlier = @approach_at(low + third, edge, path)
    later = @approach_at(high - third, edge, path)
    if earlier.distance <= later.distance { high -= third } else { low += third }
  }

  between = @approach_at(low, edge, path)
  if between.distance < best.distance - rounding_allowance { between } else { best }
}

// The same, at one share of the way through the roll.
fn Source.approach_at(self, rolled: F64, edge: Segment, path: Segment) -> Approach {
  // The shifts and lifts that would put each end of the edge on the path, and those it can have.
  pose = Pose { ..@least, roll: @least.roll.toward(@most.roll, rolled) }
  first = pose.offsets_to(path, edge.start)
  last = pose.offsets_to(path, edge.end)
  possible = Bounds { left: @least.shift, right: @most.shift, bottom: @least.lift, top: @most.lift }

  share = share_nearest_box(first, last, possible)
  needed = rung(first, last, share)
  fraction = fraction_nearest_box(needed, possible)
  offset = partway(needed, fraction)
  made = possible.nearest_to(offset)
  Approach {
    distance: made.distance_to(offset),
    drawn: partway(edge, fraction),
    pose: Pose { ..pose, shift: made.x, lift: made.y },
    share,
  }
}

fn Pose.offsets_to(self, path: Segment, drawn: Point) -> Segment {
  Segment { start: @offset_to(path.start, drawn), end: @offset_to(path.end, drawn) }
}

// The shift and lift that would put a drawn point on a place over the rails, at this pose's roll.
fn Pose.offset_to(self, place: Point, drawn: Point) -> Point {
  (x, y) = @roll.apply(F64(drawn.x), F64(drawn.y - @roll_center))
  Point { x: place.x - to_coordinate(x), y: place.y - @roll_center - to_coordinate(y) }
}

// The segment that joins two parallel ones, this share of the way along both.
fn rung(first: Segment, last: Segment, share: F64) -> Segment {
  Segment { start: partway(first, share), end: partway(last, share) }
}

// The nearest rung to a box is an outer one, or has its nearest place at an end, or passes through
// the box. An outer one is preferred, so that rounding can't move a point off the end of the car.
fn share_nearest_box(first: Segment, last: Segment, box: Bounds) -> F64 {
  if first.start == first.end { return 0.0 }
  corner = Point { x: box.left, y: box.bottom }
  shares = [
    0.0,
    1.0,
    fraction_nearest_box(first, box),
    fraction_nearest_box(last, box),
    fraction_at(0, rung(first, last, 0.0).cross(corner), rung(first, last, 1.0).cross(corner)),
  ]
  shares.min_by(share => {
    segment = rung(first, last, share)
    point = partway(segment, fraction_nearest_box(segment, box))
    box.nearest_to(point).distance_to(point)
      + if 0.0 < share < 1.0 { rounding_allowance } else { 0 }
  }) else panic("there are shares")
}

// A segment is nearest to a box at one of its ends, in line with a side, or abreast of a corner.
fn fraction_nearest_box(segment: Segment, box: Bounds) -> F64 {
  Segment { start, end } = segment
  fractions = [
    0.0,
    1.0,
    fraction_at(box.left, start.x, end.x),
    fraction_at(box.right, start.x, end.x),
    fraction_at(box.bottom, start.y, end.y),
    fraction_at(box.top, start.y, end.y),
    segment.nearest_fraction(Point { x: box.left, y: box.bottom }),
    segment.nearest_fraction(Point { x: box.left, y: box.top }),
    segment.nearest_fraction(Point { x: box.right, y: box.bottom }),
    segment.nearest_fraction(Point { x: box.right, y: box.top }),
  ]
  fractions.min_by(fraction => {
    point = partway(segment, fraction)
    box.nearest_to(point).distance_to(point)
  }) else panic("there are fractions")
}

fn fraction_at(value: Int, start: Int, end: Int) -> F64 {
  if start == end { 0.0 } else { (F64(value - start) / F64(end - start)).clamp(0.0, 1.0) }
}

fn part_at(car: Car, along: Position) -> Part {
  if along == 0 { return :front_end }
  if along == car.length_mm * micrometers_per_mm { return :rear_end }
  if along == overhang.middle(car.bogies) { :middle } else { :between }
}

fn nearest_mm(micrometers: Int) -> Int { plane.whole_mm(micrometers + micrometers_per_mm / 2) }
