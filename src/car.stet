// What the design team says about a car. A Car that's incomplete can't be made or read.
import json { Json }
import ./plane { Point }
import ./polygon { Polygon }
import ./track { Side }
import ./units { Degrees, Millimeters, MovingSpeed, Name, Speed, Spot, to_point }

pub data Car {
  name: Name,
  length_mm: Millimeters,
  top_speed_kmh: MovingSpeed,
  bogies: Bogies,
  sections: List<Section>,
  doors: List<Door>,
  suspension: Suspension,
  sway: SwayTable,
  may_turn: Bool = false,  // whether it may also run turned end for end
}
  where bogies.rear_mm <= length_mm, "the bogies must be within the car's length",
    bogies.has_axles_under(length_mm),
    "a bogie's axles must be within the car's length, unless its pivot is at the very end",
    sections.all(section => section.to_mm <= length_mm), "a section runs past the end of the car",
    doors.all(door => door.to_mm <= length_mm), "a door runs past the end of the car",
    is_covered(0, length_mm, sections), "the sections must cover the car's whole length",
    is_covered(0, length_mm, sections.filter(section => section.is_low())),
    "at every place along the car, a section must have a corner 1500 mm or less above the rails",
    draws_side(sections, length_mm, :left) and draws_side(sections, length_mm, :right),
    "both sides must be drawn: at every place along the car, the sections that have a corner 1500 mm or less above the rails must have corners left and right of the center line",
    doors.all(door => door.is_on_body(sections)),
    "a door's sill must be on or within the body, on both sides and all along the doorway",
    sway.any(row => row.speed_kmh >= top_speed_kmh), "the sway table must reach the top speed"

// Which way round a car runs. Turning it swaps its left and right. Its ends change places too, but
// that moves nothing nearer to anything, since the whole car passes each place on the same curve.
pub type Facing = as_drawn | turned

// The ways that the car may face, with the way that it's drawn first.
internal fn Car.facings(self) -> List<Facing> {
  claim result.size > 0, result[0] is :as_drawn, result.has(:turned) == @may_turn

  if @may_turn { [:as_drawn, :turned] } else { [:as_drawn] }
}

// Takes a point on the drawing to where it is on a car that faces this way, or back again.
pub fn Facing.apply(self, point: Point) -> Point {
  match self {
    :as_drawn => point
    :turned => Point { x: -point.x, y: point.y }
  }
}

// The two wheel assemblies. Their pivots are measured from the front of the car, and the wheelbase
// is between the axles of one of them.
pub data Bogies { front_mm: Millimeters, rear_mm: Millimeters, wheelbase_mm: Millimeters }
  where front_mm < rear_mm, "front_mm must be less than rear_mm",
    wheelbase_mm < rear_mm - front_mm,
    "wheelbase_mm must be less than the distance between the pivots"

// An articulated car shares a bogie with the next one. That pivots at its end, so half of it is
// under the other car.
fn Bogies.has_axles_under(self, length_mm: Millimeters) -> Bool {
  [@front_mm, length_mm - @rear_mm].all(to_end => to_end == 0 or @wheelbase_mm <= 2 * to_end)
}

// A cross section that holds for a stretch of the car, measured from its front. Sections may
// overlap, so a pantograph or a step can have one of its own.
pub data Section { name: Name, from_mm: Millimeters, to_mm: Millimeters, outline: BodyOutline }
  where from_mm < to_mm, "from_mm must be less than to_mm"

pub fn Section.span(self) -> Span { Span { from_mm: @from_mm, to_mm: @to_mm } }

// Its corners, seen looking along the route.
internal fn Section.corners(self, facing: Facing) -> List<Point> {
  claim result.size == @outline.size
  claim every index, corner in @outline {
    result[index].x == corner.at.0 * (if facing is :turned { -1000 } else { 1000 })
      and result[index].y == corner.at.1 * 1000
  }

  @outline.map(corner => facing.apply(to_point(corner.at)))
}

// Something on the roof may run the whole length, and mustn't hide that the body was left out.
fn Section.is_low(self) -> Bool { @outline.any(corner => corner.at.1 <= 1500) }

// A symmetric car is often drawn as half a cross section, and its other half would go unchecked.
fn draws_side(sections: [Section], length_mm: Millimeters, side: Side) -> Bool {
  claim if result { has_side(sections, length_mm, side) }

  is_covered(0, length_mm, sections.filter(section => {
    section.is_low() and section.outline.any(corner => corner.at.0 * side.sign > 0)
  }))
}

// Whether each millimeter is in a section that comes down to 1,500 mm above the rails, and has a
// corner on this side of the center line.
pub spec fn has_side(sections: [Section], length_mm: Int, side: Side) -> Bool {
  every at in 0..length_mm {
    any section in sections {
      section.from_mm <= at < section.to_mm
        and (any corner in section.outline { corner.at.1 <= 1500 })
        and (any corner in section.outline { corner.at.0 * side.sign > 0 })
    }
  }
}

fn Section.holds(self, spot: Spot) -> Bool { Polygon(@corners(:as_drawn)).holds(to_point(spot)) }

// A doorway on both sides of the car. Its sill is `half_width_mm` from the center line.
pub data Door {
  name: Name,
  from_mm: Millimeters,
  to_mm: Millimeters,
  half_width_mm: Millimeters,
  height_mm: Millimeters,
} where from_mm < to_mm, "from_mm must be less than to_mm"

pub fn Door.span(self) -> Span { Span { from_mm: @from_mm, to_mm: @to_mm } }

// Only the sections are checked for clearance, so a sill outside them could hit a platform unseen.
fn Door.is_on_body(self, sections: [Section]) -> Bool {
  [-@half_width_mm, @half_width_mm].all(x => {
    is_covered(@from_mm, @to_mm, sections.filter(section => section.holds((x, @height_mm))))
  })
}

// A stretch of the car, measured from its front.
pub data Span { from_mm: Millimeters, to_mm: Millimeters } where from_mm < to_mm

pub type BodyOutline = List<Corner>
  where polygon.is_simple(it.map(corner => to_point(corner.at))),
    "must go once around an area without touching itself"

pub data Corner { name: Name, at: Spot }

// How the body leans on its springs when the track's tilt doesn't balance the curve. It leans by
// `flexibility` times the unbalanced angle, until it meets its stops at `max_lean_deg`.
pub data Suspension { roll_center_mm: Millimeters, flexibility: Flexibility, max_lean_deg: Degrees }

pub type Flexibility = Decimal(3) where 0 <= it <= 10

// The most that any part of the body moves, each way, at speeds above the previous row's and up to
// this one's. That's on top of the overhang and the lean.
pub data Sway {
  speed_kmh: Speed,
  lateral_mm: Millimeters,
  vertical_mm: Millimeters,
  roll_deg: Degrees,
}

pub type SwayTable = List<Sway>
  where it.size > 0 and it[0].speed_kmh == 0, "must begin with a row for a speed of 0",
    every i in 1..it.size { it[i - 1].speed_kmh < it[i].speed_kmh },
    "must be in order of rising speed"

pub Car is Json

fn is_covered(from_mm: Millimeters, to_mm: Millimeters, sections: [Section]) -> Bool {
  claim result == every at in from_mm..to_mm {
    any section in sections { section.from_mm <= at < section.to_mm }
  }

  var reached = from_mm
  while reached < to_mm {
    next =
      sections.first_where(section => section.from_mm <= reached < section.to_mm) else return false
    reached = next.to_mm
  }

  true
}
