// What the design team wants to change about a car, as steps that each find one amount.
import json { Json }
import ./car { Car }
import ./units { Name }

pub type Plan = List<Step> where it.size > 0

// `widen` names corners and doors. `lengthen_at` has distances from the front of the car as it was
// first drawn.
pub data Step { name: Name, widen: Names? = none, lengthen_at: Places? = none, up_to_mm: Allowance }
  where (widen is none) != (lengthen_at is none), "must have one of widen and lengthen_at, not both"

pub type Names = List<Name>
  where it.size > 0, "can't be empty", Set.of(it).size == it.size, "can't repeat a name"

pub type Places = List<Int>
  where it.size > 0, "can't be empty", Set.of(it).size == it.size, "can't repeat a place"

pub type Allowance = Int where 1 <= it <= 10_000  // in millimeters

pub Step is Json

// Steps are numbered from 1. One that can't be read may have no name.
pub data BadStep { number: Int, name: Text?, reason: Text }

BadStep is Shown {
  fn text(self) -> Text {
    named = if @name is some(name) { " ({name})" } else { "" }
    "step {@number}{named}: {@reason}"
  }
}

pub data NoSteps {}

NoSteps is Shown {
  fn text(self) -> Text { "a plan needs at least one step" }
}

// Each step is decoded by itself, so that a message can name the one at fault.
pub fn read(text: [u8]) -> Plan fails json.Error | BadStep | NoSteps {
  var steps = List<Step>()
  for item in json.decode_strict<List<json.RawJson>>(text) {
    fields = json.parse(item.text())
    step = fields.root().decode_strict<Step>() catch e {
      name = fields.at("name").as_text().map(name => copy name)
      fail BadStep { number: steps.size + 1, name, reason: e.public_message() }
    }

    steps.push(step)
  }

  if steps.is_empty() { fail NoSteps {} }
  steps
}

// Refuses a plan that makes no sense for this car.
pub fn check(plan: Plan, car: Car) fails BadStep {
  for index, step in plan {
    if step.fault(car) is some(reason) {
      fail BadStep { number: index + 1, name: step.name, reason }
    }
  }
}

fn Step.fault(self, car: Car) -> Text? {
  if @lengthen_at is some(places) {
    place = try places.first_where(place => place < 0 or place >= car.length_mm)
    return "the place {place} must be from 0 to {car.length_mm - 1}"
  }

  for name in @widen else [] {
    offsets = offsets_named(car, name)
    if offsets.is_empty() { return "no corner or door is named \"{name}\"" }
    if offsets.has(0) {
      return "\"{name}\" is on the center line, so it has no side to move toward"
    }
  }

  none
}

// How far from the center line each corner and sill with this name is.
fn offsets_named(car: Car, name: Str) -> List<Int> {
  corners = car.sections.flat_map(section => section.outline.filter(corner => corner.name == name))
  doors = car.doors.filter(door => door.name == name)
  corners.map(corner => Int(corner.at.0)) + doors.map(door => Int(door.half_width_mm))
}
