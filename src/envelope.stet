// Widens and tilts a car's outlines into the whole area that they can sweep at one location.
//
// Trying only the extreme positions would miss something thin that stands between them. So the
// area is also made of a convex piece for each edge, which holds all the places that it passes.
//
// This file does the sweeping. Its parts find the body point that a gap belongs to, sweep a car as
// it grows, and cut a roll into poses.
part body_point, growth, poses

import json { Json }
import math
import ./car { Car, Facing, Section }
import ./chord { Chord }
import ./gap { Nearest, Solid }
import ./movement { Movement, Roll, Sideways }
import ./overhang { Position }
import ./plane { Bounds, Point, Segment, micrometers_per_mm, to_coordinate }
import ./polygon { Polygon }
import ./speeds { Band }
import ./track { Track }
import ./units { Name, to_point }

// Each shape has its source, and the index of its section in the car, at the same position.
pub type Envelope {
  pub readonly shapes: List<Polygon>,
  sources: List<Source>,
  sections: List<Size>,
  chord: Chord,
  pub readonly facing: Facing,
}

// One section's share of an envelope.
pub type Sweep { pub readonly shapes: List<Polygon>, sources: List<Source> }

// What a shape was made from. It's the area that an edge of a section passes over, in all the poses
// between `least` and `most` and with any of this overhang, widened by `overhang_margin`
// micrometers. With no edge, it's the section's whole outline in one pose. `roll` is the section's
// whole roll, which decides where its edges were split.
data Source {
  edge: Segment?,
  roll: Roll,
  least: Pose,
  most: Pose,
  overhang: Sideways,
  overhang_margin: Int = 0,
}

// Covers the rounding of rotated points to whole micrometers.
const rounding_allowance = 3

pub fn Envelope.of(car: Car, track: Track, band: Band, facing: Facing) -> Envelope {
  claim result.facing == facing

  // Every section is swept, over the movement of its own stretch of the car.
  claim every section in car.sections {
    every shape in sweep(
      section,
      facing,
      Movement.of(car, section.span(), track, band),
      Chord.of(car.bogies, track),
    ).shapes {
      result.shapes.has(shape)
    }
  }

  chord = Chord.of(car.bogies, track)
  var envelope = Envelope { shapes: [], sources: [], sections: [], chord, facing }
  for index, section in car.sections {
    swept = sweep(section, facing, Movement.of(car, section.span(), track, band), chord)
    envelope.shapes.append(take swept.shapes)
    envelope.sources.append(take swept.sources)
    envelope.sections.grow_to(envelope.shapes.size, index)
  }

  envelope
}

// `sweep_growth` has to hold these shapes, so a change here may need one there.
pub fn sweep(section: Section, facing: Facing, movement: Movement, chord: Chord) -> Sweep {
  var shapes = List<Polygon>(), sources = List<Source>()
  drawn = section.corners(facing)
  Movement { overhang, roll, roll_center, .. } = movement
  outline = outline_to_sweep(drawn, roll, roll_center)
  Poses { first, last, steps } = Poses.of(drawn, movement, chord.track)
  tilt = Turn.by(chord.track.tilt_angle())
  for poses in [first, last] {
    for (pose, shift) in outermost_of(poses, overhang, tilt, chord) {
      shapes.push(
        Polygon(outline.corners.map(point => chord.over_track(pose.place(point, tilt), shift)))
      )
      sources.push(Source {
        edge: none,
        roll,
        least: pose,
        most: pose,
        overhang: Sideways { leftmost: shift, rightmost: shift },
      })
    }
  }

  for step in steps {
    for edge in outline.edges() {
      whole = placed_in(step.whole, [edge.start, edge.end], tilt)
      for RollPart { poses, overhang_margin } in step.parts {
        swayed = hull(placed_in(poses, [edge.start, edge.end], tilt))
        shapes.push(Polygon(hull(chord.spread(swayed, overhang, whole, overhang_margin))))
        sources.push(Source {
          edge,
          roll,
          least: poses[0],
          most: poses[poses.size - 1],
          overhang,
          overhang_margin,
        })
      }
    }
  }

  Sweep { shapes, sources }
}

fn hull(points: [Point]) -> List<Point> { polygon.convex_hull(points).map(at => points[at]) }

// Pairs the poses at one roll with each extreme of overhang. A pair in which the two work against
// each other only puts the body between the others, and is left out.
fn outermost_of(poses: [Pose], overhang: Sideways, tilt: Turn, chord: Chord) -> List<(Pose, Int)> {
  pairs = poses.flat_map(pose => overhang.extremes().map(shift => (pose, shift)))
  origin = Point { x: 0, y: 0 }
  places = pairs.map(((pose, shift)) => chord.over_track(pose.place(origin, tilt), shift))
  polygon.convex_hull(places).map(at => pairs[at])
}

// The box that one place on the body stays within.
pub fn range_of(drawn: Point, movement: Movement, chord: Chord) -> Bounds {
  tilt = Turn.by(chord.track.tilt_angle())
  parts = Poses.of([drawn], movement, chord.track).steps.flat_map(step => step.parts)
  places = parts.flat_map(part => placed_in(part.poses, [drawn], tilt))
  Polygon(chord.spread(places, movement.overhang, places)).bounds
}

fn placed_in(poses: [Pose], drawn: [Point], tilt: Turn) -> List<Point> {
  var places = List<Point>()
  places.reserve(drawn.size * poses.size)
  for point in drawn {
    for pose in poses { places.push(pose.place(point, tilt)) }
  }

  places
}

fn outline_to_sweep(drawn: [Point], roll: Roll, roll_center: Int) -> Polygon {
  Polygon(if roll.is_still() { copy drawn } else { split_edges(drawn, roll_center) })
}

// Adds a corner where an edge passes nearest to the roll center. A roll moves the two sides of that
// place in opposite directions, so one convex piece for both would take more room than the body.
fn split_edges(drawn: [Point], roll_center: Int) -> List<Point> {
  var corners = List<Point>()
  for index, start in drawn {
    edge = Segment { start, end: drawn[(index + 1) % drawn.size] }
    fraction = edge.nearest_fraction(Point { x: 0, y: roll_center })
    corners.push(start)
    if 0.0 < fraction < 1.0 { corners.push(partway(edge, fraction)) }
  }

  corners
}

fn partway(segment: Segment, fraction: F64) -> Point {
  Point {
    x: segment.start.x + to_coordinate(F64(segment.end.x - segment.start.x) * fraction),
    y: segment.start.y + to_coordinate(F64(segment.end.y - segment.start.y) * fraction),
  }
}
