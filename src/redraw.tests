import ./car { Bogies }
import ./plan { Names, Places }
import ./samples { box, coach, coach_section, lengthening, section_of, widening }

fn widen(take names: Names, amount_mm: Amount) -> Change {
  Change { step: widening(names, 10_000), amount_mm }
}

fn lengthen(take places: Places, amount_mm: Amount) -> Change {
  Change { step: lengthening(places, 10_000), amount_mm }
}

fn refusal(car: Car, change: Change) -> Text {
  _ = redraw(car, [change]) catch e { return e.reason }
  "accepted"
}

test "a draft has every field of a car" {
  car = Car { ..coach(), may_turn: each(false, true) }
  expect json.encode(Draft.of(car, [])) == json.encode(car)
}

test "widening moves what's named away from the center line, in every section" {
  var car = coach()
  car.sections.push(coach_section("pod", 100, 200, 700))
  var expected = copy car
  expected.sections[0].outline[0].at.0 = -1530
  expected.sections[0].outline[1].at.0 = 1530
  expected.sections[1].outline[0].at.0 = -730
  expected.sections[1].outline[1].at.0 = 730
  expected.doors[1].half_width_mm = 1520
  changes = [
    widen(["left sill", "right sill"], 10),
    widen(["right sill", "middle door", "left sill"], 20),
  ]
  expect redraw(car, changes) == expected
}

test "lengthening moves each distance once for every place ahead of it" {
  car = redraw(coach(), [lengthen([10_000, 0, 17_000], 100)])
  expect car.length_mm == 20_300
  expect car.bogies == Bogies { front_mm: 3100, rear_mm: 17_200, wheelbase_mm: 2000 }
  expect car.sections.map(section => (section.from_mm, section.to_mm)) == [(0, 20_300)]
  expect car.doors.map(door => (door.from_mm, door.to_mm)) == [(0, 1100), (9600, 10_700)]
}

test "places refer to the car as first drawn" {
  car = redraw(coach(), [lengthen([10_000], 1869), lengthen([1000, 17_500], 1118)])
  expect (car.length_mm, car.bogies.front_mm, car.bogies.rear_mm) == (24_105, 4118, 19_987)
}

const at_center = "a trim can't take a corner or a sill to the center line"
const closed_up = "a trim can't make two different distances from the front meet or pass"

test "a trim stops short of the center line" {
  name = each("left sill", "right sill", "end door")
  car = if name == "end door" { coach() } else { Car { ..coach(), doors: [] } }
  expect refusal(car, widen([name], -1499)) == "accepted"
  expect refusal(car, widen([name], each(-1500, -1501))) == at_center
}

test "a corner that's drawn on the center line doesn't stop a trim of another" {
  body = section_of("body", 0, 20_000, [(-1400, 200), (1400, 200), (0, 3600)])
  car = Car { ..box(), sections: [body] }
  expect refusal(car, widen(["a"], -5)) == "accepted"
}

test "a trim keeps different distances apart, and in order" {
  var car = coach()
  car.sections.push(coach_section("pod", 4000, 9400, 700))
  (place, room) = each((0, 1000), (3000, 1000), (9400, 100), (9999, 1000), (16_999, 6500))
  expect refusal(car, lengthen([place], 1 - room)) == "accepted"
  expect refusal(car, lengthen([place], each(-room, -room - 1))) == closed_up
}

test "what the ordinary check would refuse is refused in its words" {
  expect refusal(coach(), widen(["end door"], 1)).starts_with("a door's sill must be on or within")
  expect refusal(coach(), lengthen([19_000], -2001)).starts_with("a bogie's axles must be within")
  expect refusal(coach(), lengthen([1, 2, 3, 4, 5, 6, 7, 8, 9], 8889))
    == `"length_mm": must be 0 to 100000`
}
