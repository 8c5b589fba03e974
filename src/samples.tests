// Cars and places that the tests share. Their numbers are round, so results can be worked by hand.
import json { Json }
import ./car { Bogies, Car, Corner, Door, Section, Suspension, Sway }
import ./plan { Allowance, Names, Places, Step }
import ./plane { Point }
import ./polygon { Polygon }
import ./route { Limits, Location, Neighbor, Outline, Platform, Route, Structure }
import ./track { Bend, Side, Tilt, Track }

// 20 m long and 3 m wide, from 1 m to 3.5 m above the rails. It neither sways nor leans.
pub fn coach() -> Car {
  Car {
    name: "coach",
    length_mm: 20_000,
    top_speed_kmh: 120,
    bogies: Bogies { front_mm: 3000, rear_mm: 17_000, wheelbase_mm: 2000 },
    sections: [coach_section("body", 0, 20_000, 1500)],
    doors: [door("end door", 0, 1000), door("middle door", 9500, 10_500)],
    suspension: Suspension { roll_center_mm: 1000, flexibility: 0, max_lean_deg: 0 },
    sway: [sideways(0, 0), sideways(120, 0)],
  }
}

// It sways by 5 mm at up to 60 km/h, and by 40 above that.
pub fn swaying_coach() -> Car {
  Car { ..coach(), sway: [sideways(0, 0), sideways(60, 5), sideways(120, 40)] }
}

pub fn coach_section(name: Str, from_mm: Int, to_mm: Int, half_width: Int) -> Section {
  outline: List<Corner> = [
    Corner { name: "left sill", at: (-half_width, 1000) },
    Corner { name: "right sill", at: (half_width, 1000) },
    Corner { name: "right eaves", at: (half_width, 3500) },
    Corner { name: "left eaves", at: (-half_width, 3500) },
  ]
  Section { name, from_mm, to_mm, outline }
}

// As long as the coach, but 2.8 m wide, from 200 to 3,600 mm up, and with no doors. Its corners are
// a and b at the bottom, and c and d at the top, with b and c on the right.
pub fn box() -> Car {
  body = section_of("body", 0, 20_000, rectangle(-1400, 200, 1400, 3600))
  Car { ..coach(), name: "box", top_speed_kmh: 100, sections: [body], doors: [] }
}

// The box with just its right side moved out, to x.
pub fn wide_box(x: Int) -> Car {
  body = section_of("body", 0, 20_000, rectangle(-1400, 200, x, 3600))
  Car { ..box(), name: "wide", sections: [body] }
}

// The box with a door in the middle, whose sill is flush with its sides.
pub fn box_with_door() -> Car {
  Car { ..box(), doors: [Door { ..door("door", 9000, 10_300), half_width_mm: 1400 }] }
}

// The box with a mirror on its nose, whose bottom left corner is at this spot. The mirror is 50 mm
// wide and 100 tall, and its corners are e, f, g and h.
pub fn box_with_mirror(x: Int, y: Int = 2000) -> Car {
  var mirror = section_of("mirror", 0, 100, rectangle(x, y, x + 50, y + 100))
  for index, name in ["e", "f", "g", "h"] { mirror.outline[index].name = name }
  Car { ..box(), sections: box().sections + [mirror] }
}

data Drawing { sections: List<Section> }

Drawing is Json

// The box's JSON with these sections, which needn't make a valid car.
pub fn box_json(take sections: List<Section>) -> Text {
  json.encode(box()).replace(sections_field(box().sections), sections_field(sections))
}

fn sections_field(take sections: List<Section>) -> Text {
  json.encode(Drawing { sections }).trim_prefix("\{").trim_suffix("}")
}

// Its corners are named a, b, c and so on.
pub fn section_of(name: Str, from_mm: Int, to_mm: Int, spots: Outline) -> Section {
  outline = List.filled_by(spots.size, index => Corner {
    name: "{Char(u8('a' + index))}",
    at: spots[index],
  })

  Section { name, from_mm, to_mm, outline }
}

fn door(name: Str, from_mm: Int, to_mm: Int) -> Door {
  Door { name, from_mm, to_mm, half_width_mm: 1500, height_mm: 1100 }
}

pub fn sideways(speed_kmh: Int, lateral_mm: Int) -> Sway {
  Sway { speed_kmh, lateral_mm, vertical_mm: 0, roll_deg: 0 }
}

pub fn straight_track() -> Track {
  Track { center: Point { x: 0, y: 0 }, gauge_mm: 1067, bend: none, tilt: track.level }
}

pub fn curved_track(toward: Side, radius_m: Int, cant_mm: Int) -> Track {
  Track {
    ..straight_track(),
    bend: Bend { toward, radius: radius_m * 1_000_000 },
    tilt: Tilt { toward, cant_mm },
  }
}

// It needs 50 mm to structures and 100 to passing trains.
pub fn lenient_route(take locations: List<Location>) -> Route {
  Route {
    name: "line",
    gauge_mm: 1067,
    limits: Limits { structure_mm: 50, platform_mm: 20, passing_mm: 100, max_platform_gap_mm: 150 },
    locations,
  }
}

// It needs 100 mm to structures and 150 to passing trains.
pub fn strict_route(take locations: List<Location>) -> Route {
  var route = lenient_route(locations)
  route.limits.structure_mm = 100
  route.limits.passing_mm = 150
  route
}

// A level straight with nothing beside it.
pub fn open_track() -> Location { Location { name: "here", speed_kmh: 100, curve: none } }

// A straight with another track, whose center is at x.
pub fn beside_track(x: Int) -> Location {
  neighbor = Neighbor { name: "up", center: (x, 0), speed_kmh: 100, tilt: none }
  Location { ..open_track(), neighbors: [neighbor] }
}

// A straight with a wall on its right.
pub fn wall_here(x: Int) -> Location {
  wall = Structure { name: "wall", outline: rectangle(x, 0, x + 500, 5000) }
  Location { ..open_track(), structures: [wall] }
}

// The same, named for its wall, so that a route can have several.
pub fn beside_wall(x: Int) -> Location { Location { ..wall_here(x), name: "wall at {x}" } }

// Its edge is at x, on either side.
pub fn platform_at(x: Int) -> Platform {
  Platform { name: "up", outline: rectangle(x, 0, 2 * x, 1100), edge: (x, 1100) }
}

pub fn rectangle(left: Int, bottom: Int, right: Int, top: Int) -> Outline {
  [(left, bottom), (right, bottom), (right, top), (left, top)]
}

pub fn widening(take names: Names, up_to_mm: Allowance) -> Step {
  Step { name: "width", widen: names, up_to_mm }
}

pub fn lengthening(take places: Places, up_to_mm: Allowance) -> Step {
  Step { name: "length", lengthen_at: places, up_to_mm }
}

// Widens every corner of the box.
pub fn sides(up_to_mm: Allowance) -> Step {
  Step { name: "sides", widen: ["a", "b", "c", "d"], up_to_mm }
}

// Whether each edge of the shape has both ends in one piece of the cover.
pub fn holds_edges(cover: [Polygon], shape: Polygon) -> Bool {
  shape.edges().all(edge => cover.any(piece => piece.holds(edge.start) and piece.holds(edge.end)))
}
