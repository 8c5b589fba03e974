// Widens and tilts a car's outlines into the whole area that they can sweep at one location.
//
// Trying only the extreme positions would miss something thin that stands between them. So the
// area is also made of a convex piece for each edge, which holds all the places that it passes.
import json { Json }
import math
import ./car { Car, Section }
import ./gap { Nearest }
import ./movement { Movement }
import ./overhang { Position }
import ./plane { Bounds, Coordinate, Point, Segment, max_coordinate, micrometers_per_mm }
import ./polygon { Polygon }
import ./speeds { Band }
import ./track { Track }
import ./units { Name, to_point }

// Each shape has a source at the same index.
pub type Envelope { pub readonly shapes: List<Polygon>, sources: List<Source>, track: Track }

// The section that a shape was made from, and how each of the shape's corners came to be there.
data Source { section: Size, corners: List<Origin> }
data Origin { drawn: Point, shift: Int }

// A place on the body, in the millimeters of its drawing.
pub data BodyPoint {
  section: Name,
  nearest_corner: Name,
  at: (Int, Int),
  part: Part,
  from_front_mm: Int,
}

pub type Part = front_end | middle | rear_end | between

pub BodyPoint is Json

// One position of the body. `shift` is to the right, and `lift` is up.
data Pose { roll: Turn, roll_center: Int, shift: Int, lift: Int }

// A clockwise rotation.
data Turn { sin: F64, cos: F64 }

// The roll is swept a degree at a time. Over that, a corner 3 m from the roll center strays about
// 0.1 mm from a straight line.
const max_roll_step = math.pi / 180.0

// Covers the rounding of rotated points to whole micrometers.
const rounding_allowance = 3

pub fn Envelope.of(car: Car, track: Track, band: Band) -> Envelope {
  var envelope = Envelope { shapes: [], sources: [], track }
  for index, section in car.sections {
    envelope.sweep(index, section, Movement.of(car, section.span(), track, band), track)
  }

  envelope
}

fn Envelope.sweep(edit self, index: Size, section: Section, movement: Movement, track: Track) {
  drawn = section.outline.map(corner => to_point(corner.at))
  steps = poses_by_roll(drawn, movement, track)
  tilt = Turn.by(track.tilt_angle())
  for pose in steps[0] + steps[steps.size - 1] {
    @shapes.push(Polygon(drawn.map(point => pose.place(point, tilt, track.center))))
    @sources.push(Source { section: index, corners: drawn.map(point => pose.origin(point)) })
  }

  path = Polygon(
    if movement.least_roll < movement.most_roll {
      split_edges(drawn, movement.roll_center)
    } else {
      drawn
    }
  )
  for step in 1..steps.size {
    poses = steps[step - 1] + steps[step]
    placed = path.corners.map(point => poses.map(pose => pose.place(point, tilt, track.center)))
    for start in 0..path.corners.size {
      end = path.after(start)
      points = placed[start] + placed[end]
      hull = polygon.convex_hull(points)
      origins = hull.map(
        at => poses[at % poses.size].origin(path.corners[if at < poses.size { start } else { end }])
      )
      @shapes.push(Polygon(hull.map(at => points[at])))
      @sources.push(Source { section: index, corners: origins })
    }
  }
}

// The box that one place on the body stays within.
pub fn range_of(drawn: Point, movement: Movement, track: Track) -> Bounds {
  tilt = Turn.by(track.tilt_angle())
  places = poses_by_roll([drawn], movement, track)
    .flat_map(poses => poses.map(pose => pose.place(drawn, tilt, track.center)))
  Polygon(places).bounds
}

// For each step of the roll, and at least two, the poses at the four extremes of shift and lift.
fn poses_by_roll(drawn: [Point], movement: Movement, track: Track) -> List<List<Pose>> {
  range = movement.most_roll - movement.least_roll
  steps = max(1, (range / max_roll_step).ceil().to_int() else panic("a roll is finite"))
  step = range / F64(steps)

  // Nothing is added if nothing is rotated, so those gaps are exact.
  is_upright = movement.least_roll == 0.0 and movement.most_roll == 0.0 and track.tilt.cant_mm == 0
  extra = if is_upright {
    0
  } else {
    bulge(drawn, movement.roll_center, step) + rounding_allowance
  }

  shifts = [movement.sideways.leftmost - extra, movement.sideways.rightmost + extra]
  lifts = [-movement.vertical - extra, movement.vertical + extra]

  List.filled_by(steps + 1, index => {
    roll = Turn.by(movement.least_roll + step * F64(index))
    shifts.flat_map(shift => lifts.map(lift => Pose {
      roll,
      roll_center: movement.roll_center,
      shift,
      lift,
    }))
  })
}

// The most that a corner's arc stands out from its chord, in one step of the roll.
fn bulge(drawn: [Point], roll_center: Int, step: F64) -> Int {
  center = Point { x: 0, y: roll_center }
  radius = drawn.map(point => point.distance_to(center)).max() else panic("an outline has corners")
  to_coordinate((F64(radius) * (1.0 - (step / 2.0).cos())).ceil())
}

// Adds a corner where an edge passes nearest to the roll center. A roll moves the two sides of that
// place in opposite directions, so one convex piece for both would take more room than the body.
fn split_edges(drawn: [Point], roll_center: Int) -> List<Point> {
  var corners = List<Point>()
  for index, start in drawn {
    edge = Segment { start, end: drawn[(index + 1) % drawn.size] }
    fraction = edge.nearest_fraction(Point { x: 0, y: roll_center })
    corners.push(start)
    if 0.0 < fraction < 1.0 { corners.push(partway(edge, fraction)) }
  }

  corners
}

fn Pose.place(self, drawn: Point, tilt: Turn, track_center: Point) -> Point {
  (rolled_x, rolled_y) = @roll.apply(F64(drawn.x), F64(drawn.y - @roll_center))
  (x, y) = tilt.apply(rolled_x + F64(@shift), rolled_y + F64(@roll_center + @lift))
  Point { x: to_coordinate(x) + track_center.x, y: to_coordinate(y) + track_center.y }
}

fn Pose.origin(self, drawn: Point) -> Origin { Origin { drawn, shift: @shift } }

fn Turn.by(radians: F64) -> Turn { Turn { sin: radians.sin(), cos: radians.cos() } }

fn Turn.apply(self, x: F64, y: F64) -> (F64, F64) { (x * @cos + y * @sin, y * @cos - x * @sin) }

// The place on the car that comes nearest, given a gap that was measured from these shapes.
pub fn Envelope.body_point(self, car: Car, nearest: Nearest) -> BodyPoint {
  shape = @shapes[nearest.shape]
  source = @sources[nearest.shape]
  edges = shape.edges()
  index = edges.find_min_by(edge => edge.distance_to(nearest.place)) else panic("a shape has edges")
  fraction = edges[index].nearest_fraction(nearest.place)
  start = source.corners[index]
  end = source.corners[shape.after(index)]
  drawn = partway(Segment { start: start.drawn, end: end.drawn }, fraction)
  shift = start.shift + to_coordinate(F64(end.shift - start.shift) * fraction)

  section = car.sections[source.section]
  along = movement.place_shifted_by(car.bogies, section.span(), @track.bend, shift)
  corner = section.outline.min_by(corner => to_point(corner.at).distance_to(drawn))
    else panic("an outline has corners")
  BodyPoint {
    section: section.name,
    nearest_corner: corner.name,
    at: (nearest_mm(drawn.x), nearest_mm(drawn.y)),
    part: part_at(car, along),
    from_front_mm: nearest_mm(along),
  }
}

fn part_at(car: Car, along: Position) -> Part {
  if along == 0 { return :front_end }
  if along == car.length_mm * micrometers_per_mm { return :rear_end }
  if along == overhang.middle(car.bogies) { :middle } else { :between }
}

fn partway(segment: Segment, fraction: F64) -> Point {
  Point {
    x: segment.start.x + to_coordinate(F64(segment.end.x - segment.start.x) * fraction),
    y: segment.start.y + to_coordinate(F64(segment.end.y - segment.start.y) * fraction),
  }
}

fn nearest_mm(micrometers: Int) -> Int { plane.whole_mm(micrometers + micrometers_per_mm / 2) }

fn to_coordinate(micrometers: F64) -> Coordinate {
  micrometers.round().to_int(-max_coordinate, max_coordinate)
    else panic("the ranges in units.stet keep a body within a kilometer")
}
