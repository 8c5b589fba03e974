// The algebra behind the claims in plane.stet.
part of plane

spec fn norm(x: Int, y: Int) -> Int { x * x + y * y }

proof fn area_is_at_most_the_sides(run: Int, rise: Int, x: Int, y: Int) {
  spec area = run * y - rise * x
  spec along = x * run + y * rise

  claim area * area <= norm(run, rise) * norm(x, y)

  // This is Lagrange's identity.
  prove norm(run, rise) * norm(x, y) == area * area + along * along
  prove along * along >= 0
}

// Moving along a segment that leads away from the point (x, y) gets no nearer to it.
proof fn beyond_an_end(x: Int, y: Int, run: Int, rise: Int, distance: Int, part: Int, whole: Int) {
  require x * run + y * rise <= 0, distance * distance <= norm(x, y), 0 <= part, 0 <= whole
  claim (distance * whole) * (distance * whole)
    <= norm(x * whole - run * part, y * whole - rise * part)

  mul_monotonic(distance * distance, norm(x, y), whole * whole)
}

// No place on a line is nearer to the point (x, y) than the foot of the perpendicular.
proof fn beside(x: Int, y: Int, run: Int, rise: Int, distance: Int, part: Int, whole: Int) {
  spec area = run * y - rise * x
  spec apart = norm(x * whole - run * part, y * whole - rise * part)

  require norm(run, rise) > 0, distance * distance * norm(run, rise) <= area * area

  claim (distance * whole) * (distance * whole) <= apart

  along = (x * whole - run * part) * run + (y * whole - rise * part) * rise
  prove apart * norm(run, rise) == area * area * (whole * whole) + along * along
  mul_monotonic(distance * distance * norm(run, rise), area * area, whole * whole)
  prove along * along >= 0
}

proof fn blend_is_between(from: Int, to: Int, part: Int, whole: Int) {
  require 0 <= part <= whole
  claim min(from, to) * whole <= blend(from, to, part, whole) <= max(from, to) * whole
}

proof fn ranges_meet(a: Int, b: Int, part: Int, c: Int, d: Int, other_part: Int, whole: Int) {
  require 0 <= part <= whole, 0 <= other_part <= whole, 0 < whole
  require blend(a, b, part, whole) == blend(c, d, other_part, whole)
  claim min(a, b) <= max(c, d), min(c, d) <= max(a, b)
}

// The other segment's ends aren't both to the same side of this one.
proof fn straddles(segment: Segment, other: Segment, part: Int, other_part: Int, whole: Int) {
  require 0 <= other_part <= whole, 0 < whole
  require blend(segment.start.x, segment.end.x, part, whole)
    == blend(other.start.x, other.end.x, other_part, whole)
  require blend(segment.start.y, segment.end.y, part, whole)
    == blend(other.start.y, other.end.y, other_part, whole)
  claim min(segment.cross(other.start), segment.cross(other.end)) <= 0
  claim max(segment.cross(other.start), segment.cross(other.end)) >= 0

  // The shared place is on this segment's line, so its cross product is 0.
  prove blend(segment.cross(other.start), segment.cross(other.end), other_part, whole) == 0

  blend_is_between(segment.cross(other.start), segment.cross(other.end), other_part, whole)
}

proof fn no_side_is_longer(x: Int, y: Int, limit: Int) {
  require 0 < limit, norm(x, y) < limit * limit
  claim -limit < x < limit, -limit < y < limit
}

// The point (x, y) is abreast of a segment and within the limit of it, so it's also within the
// limit of the segment's right end.
proof fn no_nearer_than_its_box(x: Int, y: Int, run: Int, rise: Int, limit: Int) {
  spec area = run * y - rise * x
  spec along = x * run + y * rise
  spec base = norm(run, rise)

  require 0 < limit, 0 < along < base, area * area < limit * limit * base

  claim x - max(run, 0) < limit

  if x - max(run, 0) >= limit {
    // The point is `-rise * area / base` to the right of the foot of its perpendicular.
    prove limit * base <= -rise * area
    mul_monotonic(limit * base, -rise * area, limit * base)
    mul_monotonic(limit * base, -rise * area, -rise * area)
    mul_monotonic(rise * rise, base, area * area)
  }
}
