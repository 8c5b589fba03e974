import ./samples { box_car, box_section }

// Reads the box car with one piece of its JSON replaced.
fn refusal(before: Str, after: Str) -> Text {
  text = json.encode(box_car())
  expect text.contains(before)
  _ = json.decode_strict<Car>(text.replace(before, after)) catch e { return e.public_message() }
  "accepted"
}

test "a car reads back from JSON" {
  expect json.decode_strict<Car>(json.encode(box_car())) == box_car()
}

test "sections may overlap and come in any order, but may leave no part of the car out" {
  expect is_covered(20_000, [box_section("b", 900, 20_000, 1), box_section("a", 0, 1000, 1)])
  expect not is_covered(20_000, [box_section("a", 0, 999, 1), box_section("b", 1000, 20_000, 1)])
  expect not is_covered(20_000, [])
}

test "a car that's incomplete or makes no sense is refused" {
  expect refusal(`"from_mm":0`, `"from_mm":1`) == "the sections must cover the car's whole length"
  expect refusal(`"to_mm":20000`, `"to_mm":19999`)
    == "the sections must cover the car's whole length"
  expect refusal(`"to_mm":20000`, `"to_mm":20001`) == "a section runs past the end of the car"
  expect refusal(`"to_mm":10500`, `"to_mm":20001`) == "a door runs past the end of the car"
  expect refusal(`"rear_mm":17000`, `"rear_mm":20001`)
    == "the bogies must be within the car's length"
  expect refusal(`"rear_mm":17000`, `"rear_mm":3000`)
    == `"bogies": front_mm must be less than rear_mm`
  expect refusal(`"top_speed_kmh":120`, `"top_speed_kmh":121`)
    == "the sway table must reach the top speed"
  expect refusal(`"speed_kmh":0`, `"speed_kmh":5`)
    == `"sway": must begin with a row for a speed of 0`
  expect refusal(`"speed_kmh":120`, `"speed_kmh":0`) == `"sway": must be in order of rising speed`
  expect refusal("[1500,3500]", "[-1600,2000]")
    == `"sections[0].outline": must go once around an area without touching itself`
  expect refusal(`"lateral_mm":0`, `"lateral_mm":-1`) == `"sway[0].lateral_mm": must be 0 to 100000`
}
