// Redraws a car with the amounts that a plan's steps have found.
import json { Json }
import ./car { Car, Suspension, Sway }
import ./plan { Step }
import ./units { Name }

// A negative amount is a trim.
pub data Change { step: Step, amount_mm: Amount }

pub type Amount = Int where -10_000 <= it <= 10_000

// The changes don't leave a car that can be checked.
pub data Refused { reason: Text }

// A car that may break the rules, which a Car can't. It has the same JSON.
data Draft {
  name: Text,
  length_mm: Int,
  top_speed_kmh: Int,
  bogies: DraftBogies,
  sections: List<DraftSection>,
  doors: List<DraftDoor>,
  suspension: Suspension,
  sway: List<Sway>,
  may_turn: Bool,
}

data DraftBogies { front_mm: Int, rear_mm: Int, wheelbase_mm: Int }
data DraftSection { name: Text, from_mm: Int, to_mm: Int, outline: List<DraftCorner> }
data DraftCorner { name: Text, at: (Int, Int) }
data DraftDoor { name: Text, from_mm: Int, to_mm: Int, half_width_mm: Int, height_mm: Int }

Draft is Json

// `car` is always the one that was first drawn, since that's what the steps' places refer to.
pub fn redraw(car: Car, changes: [Change]) -> Car fails Refused {
  if reaches_center_line(car, changes) {
    fail Refused { reason: "a trim can't take a corner or a sill to the center line" }
  }

  if closes_up(car, changes) {
    fail Refused { reason: "a trim can't make two different distances from the front meet or pass" }
  }

  // Reading it as input refuses just what the ordinary check would, and in the same words.
  json.decode_strict<Car>(json.encode(Draft.of(car, changes))) catch e {
    fail Refused { reason: e.public_message() }
  }
}

fn Draft.of(car: Car, changes: [Change]) -> Draft {
  Draft {
    name: car.name,
    length_mm: along(car.length_mm, changes),
    top_speed_kmh: car.top_speed_kmh,
    bogies: DraftBogies {
      front_mm: along(car.bogies.front_mm, changes),
      rear_mm: along(car.bogies.rear_mm, changes),
      wheelbase_mm: car.bogies.wheelbase_mm,
    },
    sections: car.sections.map(section => DraftSection {
      name: section.name,
      from_mm: along(section.from_mm, changes),
      to_mm: along(section.to_mm, changes),
      outline: section.outline.map(corner => DraftCorner {
        name: corner.name,
        at: (across(corner.name, corner.at.0, changes), corner.at.1),
      }),
    }),
    doors: car.doors.map(door => DraftDoor {
      name: door.name,
      from_mm: along(door.from_mm, changes),
      to_mm: along(door.to_mm, changes),
      half_width_mm: across(door.name, door.half_width_mm, changes),
      height_mm: door.height_mm,
    }),
    suspension: car.suspension,
    sway: car.sway,
    may_turn: car.may_turn,
  }
}

// Where a distance from the front ends up.
fn along(distance: Int, changes: [Change]) -> Int {
  distance + changes.sum(change => {
    places = change.step.lengthen_at else return 0
    change.amount_mm * places.count(place => place < distance)
  })
}

// Where a corner or a sill with this name ends up, if it's drawn `x` right of the center line.
fn across(name: Name, x: Int, changes: [Change]) -> Int {
  outward = changes.sum(change => {
    if change.step.widen is some(names) and names.has(name) { Int(change.amount_mm) } else { 0 }
  })

  if x < 0 { x - outward } else { x + outward }
}

fn reaches_center_line(car: Car, changes: [Change]) -> Bool {
  car.doors.any(door => changes_side(door.name, door.half_width_mm, changes))
    or car.sections.any(section => {
      section.outline.any(corner => changes_side(corner.name, corner.at.0, changes))
    })
}

fn changes_side(name: Name, x: Int, changes: [Change]) -> Bool {
  across(name, x, changes).sign() != x.sign()
}

fn closes_up(car: Car, changes: [Change]) -> Bool {
  var distances: List<Int> = [car.length_mm, car.bogies.front_mm, car.bogies.rear_mm]
  for section in car.sections { distances.extend([section.from_mm, section.to_mm]) }
  for door in car.doors { distances.extend([door.from_mm, door.to_mm]) }

  distances.sort()
  distances.dedup()
  moved = distances.map(distance => along(distance, changes))
  any index in 1..moved.size { moved[index - 1] >= moved[index] }
}
