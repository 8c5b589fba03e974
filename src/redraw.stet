// Redraws a car with the amounts that a plan's steps have found.
import json { Json }
import ./car { Car, Door, Section, Suspension, Sway }
import ./plan { Step }
import ./units { Name }

// A negative amount is a trim.
pub data Change { step: Step, amount_mm: Amount }

pub type Amount = Int where -10_000 <= it <= 10_000

// The changes don't leave a car that can be checked.
pub data Refused { reason: Text }

// A car that may break the rules, which a Car can't. It has the same JSON.
data Draft {
  name: Text,
  length_mm: Int,
  top_speed_kmh: Int,
  bogies: DraftBogies,
  sections: List<DraftSection>,
  doors: List<DraftDoor>,
  suspension: Suspension,
  sway: List<Sway>,
  may_turn: Bool,
}

data DraftBogies { front_mm: Int, rear_mm: Int, wheelbase_mm: Int }
data DraftSection { name: Text, from_mm: Int, to_mm: Int, outline: List<DraftCorner> }
data DraftCorner { name: Text, at: (Int, Int) }
data DraftDoor { name: Text, from_mm: Int, to_mm: Int, half_width_mm: Int, height_mm: Int }

Draft is Json

// `car` is always the one that was first drawn, since that's what the steps' places refer to.
pub fn redraw(car: Car, changes: [Change]) -> Car fails Refused {
  claim if succeeds { differs_by(result, car, changes) }

  if reaches_center_line(car, changes) {
    fail Refused { reason: "a trim can't take a corner or a sill to the center line" }
  }

  if closes_up(car, changes) {
    fail Refused { reason: "a trim can't make two different distances from the front meet or pass" }
  }

  // Reading it as input refuses just what the ordinary check would, and in the same words.
  draft = Draft.of(car, changes)
  redrawn = json.decode_strict<Car>(json.encode(draft)) catch e {
    fail Refused { reason: e.public_message() }
  }

  if Draft.of(redrawn, []) != draft { panic("a car reads back as it was written") }
  redrawn
}

// Whether the changes are all that's different about the new car.
pub spec fn differs_by(new: Car, car: Car, changes: [Change]) -> Bool {
  (new.name, new.top_speed_kmh, new.may_turn) == (car.name, car.top_speed_kmh, car.may_turn)
    and new.suspension == car.suspension
    and new.sway == car.sway
    and new.bogies.wheelbase_mm == car.bogies.wheelbase_mm
    and is_moved_back(new.length_mm, car.length_mm, changes)
    and is_moved_back(new.bogies.front_mm, car.bogies.front_mm, changes)
    and is_moved_back(new.bogies.rear_mm, car.bogies.rear_mm, changes)
    and new.sections.size == car.sections.size
    and every index, section in car.sections {
      section_differs_by(new.sections[index], section, changes)
    }
    and new.doors.size == car.doors.size
    and every index, door in car.doors { door_differs_by(new.doors[index], door, changes) }
}

spec fn section_differs_by(new: Section, section: Section, changes: [Change]) -> Bool {
  new.name == section.name
    and is_moved_back(new.from_mm, section.from_mm, changes)
    and is_moved_back(new.to_mm, section.to_mm, changes)
    and new.outline.size == section.outline.size
    and every index, corner in section.outline {
      new.outline[index].name == corner.name
        and is_moved_out(new.outline[index].at.0, corner.at.0, corner.name, changes)
        and new.outline[index].at.1 == corner.at.1
    }
}

spec fn door_differs_by(new: Door, door: Door, changes: [Change]) -> Bool {
  new.name == door.name
    and is_moved_back(new.from_mm, door.from_mm, changes)
    and is_moved_back(new.to_mm, door.to_mm, changes)
    and is_moved_out(new.half_width_mm, door.half_width_mm, door.name, changes)
    and new.height_mm == door.height_mm
}

// A distance grows by each step's amount, once for each of its places that it's greater than.
spec fn is_moved_back(new: Int, drawn: Int, changes: [Change]) -> Bool {
  new - drawn == changes.sum(change => match change.step.lengthen_at {
    some(places) => change.amount_mm * places.count(place => drawn > place)
    none => 0
  })
}

// A corner or a sill stays on its side, and moves out by the amount of each step that names it.
spec fn is_moved_out(new: Int, drawn: Int, name: Name, changes: [Change]) -> Bool {
  new.sign() == drawn.sign()
    and max(new, -new) - max(drawn, -drawn) == changes.sum(change => match change.step.widen {
      some(names) => if names.has(name) { Int(change.amount_mm) } else { 0 }
      none => 0
    })
}

fn Draft.of(car: Car, changes: [Change]) -> Draft {
  Draft {
    name: car.name,
    length_mm: along(car.length_mm, changes),
    top_speed_kmh: car.top_speed_kmh,
    bogies: DraftBogies {
      front_mm: along(car.bogies.front_mm, changes),
      rear_mm: along(car.bogies.rear_mm, changes),
      wheelbase_mm: car.bogies.wheelbase_mm,
    },
    sections: car.sections.map(section => DraftSection.of(section, changes)),
    doors: car.doors.map(door => DraftDoor.of(door, changes)),
    suspension: car.suspension,
    sway: car.sway,
    may_turn: car.may_turn,
  }
}

fn DraftSection.of(section: Section, changes: [Change]) -> DraftSection {
  DraftSection {
    name: section.name,
    from_mm: along(section.from_mm, changes),
    to_mm: along(section.to_mm, changes),
    outline: section.outline.map(corner => DraftCorner {
      name: corner.name,
      at: (across(corner.name, corner.at.0, changes), corner.at.1),
    }),
  }
}

fn DraftDoor.of(door: Door, changes: [Change]) -> DraftDoor {
  DraftDoor {
    name: door.name,
    from_mm: along(door.from_mm, changes),
    to_mm: along(door.to_mm, changes),
    half_width_mm: across(door.name, door.half_width_mm, changes),
    height_mm: door.height_mm,
  }
}

// Where a distance from the front ends up.
fn along(distance: Int, changes: [Change]) -> Int {
  claim is_moved_back(result, distance, changes)
  claim if changes.is_empty() { result == distance }

  distance + changes.sum(change => {
    places = change.step.lengthen_at else return 0
    change.amount_mm * places.count(place => place < distance)
  })
}

// Where a corner or a sill with this name ends up, if it's drawn `x` right of the center line.
fn across(name: Name, x: Int, changes: [Change]) -> Int {
  claim if result.sign() == x.sign() { is_moved_out(result, x, name, changes) }
  claim if changes.is_empty() { result == x }

  outward = changes.sum(change => {
    if change.step.widen is some(names) and names.has(name) { Int(change.amount_mm) } else { 0 }
  })

  if x < 0 { x - outward } else { x + outward }
}

fn reaches_center_line(car: Car, changes: [Change]) -> Bool {
  car.doors.any(door => changes_side(door.name, door.half_width_mm, changes))
    or car.sections.any(section => {
      section.outline.any(corner => changes_side(corner.name, corner.at.0, changes))
    })
}

fn changes_side(name: Name, x: Int, changes: [Change]) -> Bool {
  across(name, x, changes).sign() != x.sign()
}

fn closes_up(car: Car, changes: [Change]) -> Bool {
  var distances: List<Int> = [car.length_mm, car.bogies.front_mm, car.bogies.rear_mm]
  for section in car.sections { distances.extend([section.from_mm, section.to_mm]) }
  for door in car.doors { distances.extend([door.from_mm, door.to_mm]) }

  distances.sort()
  distances.dedup()
  moved = distances.map(distance => along(distance, changes))
  any index in 1..moved.size { moved[index - 1] >= moved[index] }
}
