import ./car { Door }
import ./samples { box, section_of }

// The box, with a ridge and a hatch on its center line.
fn ridged_car() -> Car {
  var car = box()
  car.sections.push(section_of("roof", 0, 900, [(-90, 3600), (90, 3600), (90, 3700), (0, 3800)]))
  car.sections[1].outline[3].name = "ridge"
  car.doors = [
    Door { name: "door", from_mm: 0, to_mm: 900, half_width_mm: 1400, height_mm: 1100 },
    Door { name: "hatch", from_mm: 0, to_mm: 900, half_width_mm: 0, height_mm: 1100 },
  ]
  car
}

fn refusal(text: Str, car: Car = ridged_car()) -> Text {
  check(read(text), car) catch e {
    return match e {
      json.Error(problem) => problem.public_message()
      BadStep(step) => step.text()
      NoSteps(empty) => empty.text()
    }
  }

  "accepted"
}

// What's wrong with a plan whose first step is good, and whose second has these fields.
fn fault_in(fields: Str) -> Text {
  refusal(`[{"name": "good", "widen": ["a"], "up_to_mm": 5}, {"name": "bad", ` + fields + "}]")
    .trim_prefix("step 2 (bad): ")
}

test "a plan is read in order" {
  text = """
    [\{"name": "length", "lengthen_at": [6000, 15000], "up_to_mm": 500},
     \{"name": "waist", "widen": ["left waist", "right waist"], "up_to_mm": 300}]
    """
  expect read(text) == [
    Step { name: "length", lengthen_at: [6000, 15_000], up_to_mm: 500 },
    Step { name: "waist", widen: ["left waist", "right waist"], up_to_mm: 300 },
  ]
}

test fault_in {
  `"widen": ["a", "door"], "up_to_mm": 1`             => "accepted"
  `"lengthen_at": [19999, 0], "up_to_mm": 10000`      => "accepted"
  `"widen": ["a"], "up_to_mm": 5, "raise": 1`         => `"raise": isn't allowed here`
  `"up_to_mm": 5`                                     => "must have one of widen and lengthen_at, not both"
  `"widen": ["a"], "lengthen_at": [9], "up_to_mm": 5` => "must have one of widen and lengthen_at, not both"
  `"widen": [], "up_to_mm": 5`                        => `"widen": can't be empty`
  `"lengthen_at": [], "up_to_mm": 5`                  => `"lengthen_at": can't be empty`
  `"widen": ["a", "b", "a"], "up_to_mm": 5`           => `"widen": can't repeat a name`
  `"lengthen_at": [7, 8, 7], "up_to_mm": 5`           => `"lengthen_at": can't repeat a place`
  `"widen": ["a", "e"], "up_to_mm": 5`                => `no corner or door is named "e"`
  `"widen": ["body"], "up_to_mm": 5`                  => `no corner or door is named "body"`
  `"widen": ["ridge"], "up_to_mm": 5`                 => `"ridge" is on the center line, so it has no side to move toward`
  `"widen": ["hatch"], "up_to_mm": 5`                 => `"hatch" is on the center line, so it has no side to move toward`
  `"lengthen_at": [5, -1], "up_to_mm": 5`             => "the place -1 must be from 0 to 19999"
  `"lengthen_at": [20000], "up_to_mm": 5`             => "the place 20000 must be from 0 to 19999"
  `"widen": ["a"]`                                    => `"up_to_mm": is needed`
  `"widen": ["a"], "up_to_mm": 0`                     => `"up_to_mm": must be 1 to 10000`
  `"widen": ["a"], "up_to_mm": 10001`                 => `"up_to_mm": must be 1 to 10000`
}

test "a step at fault is named, or at least numbered" {
  expect refusal(`[{"name": "sides", "widen": ["a"]}]`) == `step 1 (sides): "up_to_mm": is needed`
  expect refusal(`[{"name": "sides", "widen": ["e"], "up_to_mm": 5}]`)
    == `step 1 (sides): no corner or door is named "e"`
  expect refusal(`[{"widen": ["a"], "up_to_mm": 5}]`) == `step 1: "name": is needed`
  expect refusal("[7]") == "step 1: must be an object"
}

test "a plan is a list of at least one step" {
  expect refusal("[]") == "a plan needs at least one step"
  expect read(each("", "\{}", "null", "[")) fails json.Error { .. }
}

test "a name is refused if any of its corners is on the center line" {
  var car = ridged_car()
  car.sections[1].outline[3].name = "a"
  expect refusal(`[{"name": "x", "widen": ["a"], "up_to_mm": 5}]`, car).contains("center line")
}
