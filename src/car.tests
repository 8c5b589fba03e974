import ./route { Outline }
import ./samples { box_json, coach, coach_section, section_of, sideways }

// Reads a car with one piece of its JSON replaced.
fn refusal(before: Str, after: Str, car: Car = coach()) -> Text {
  text = json.encode(car)
  expect text.contains(before)
  _ = json.decode_strict<Car>(text.replace(before, after)) catch e { return e.public_message() }
  "accepted"
}

test "a car reads back from JSON" {
  expect json.decode_strict<Car>(json.encode(coach())) == coach()
}

test "sections may overlap and come in any order, but may leave no part of the car out" {
  expect is_covered(0, 20_000, [coach_section("b", 900, 20_000, 1), coach_section("a", 0, 1000, 1)])
  expect not is_covered(0, 20_000, [
    coach_section("a", 0, 999, 1),
    coach_section("b", 1000, 20_000, 1),
  ])
  expect not is_covered(0, 20_000, [])
}

test "a car that's incomplete or makes no sense is refused" {
  expect refusal(`"from_mm":0`, `"from_mm":1`) == "the sections must cover the car's whole length"
  expect refusal(`"to_mm":20000`, `"to_mm":19999`)
    == "the sections must cover the car's whole length"
  expect refusal(`"to_mm":20000`, `"to_mm":20001`) == "a section runs past the end of the car"
  expect refusal(`"to_mm":10500`, `"to_mm":20001`) == "a door runs past the end of the car"
  expect refusal(`"rear_mm":17000`, `"rear_mm":20001`)
    == "the bogies must be within the car's length"
  expect refusal(`"rear_mm":17000`, `"rear_mm":3000`)
    == `"bogies": front_mm must be less than rear_mm`
  expect refusal(`"top_speed_kmh":120`, `"top_speed_kmh":121`)
    == "the sway table must reach the top speed"
  expect refusal(`"speed_kmh":0`, `"speed_kmh":5`)
    == `"sway": must begin with a row for a speed of 0`
  expect refusal(`"speed_kmh":120`, `"speed_kmh":0`) == `"sway": must be in order of rising speed`
  expect refusal("[1500,3500]", "[-1600,2000]")
    == `"sections[0].outline": must go once around an area without touching itself`
  expect refusal(`"lateral_mm":0`, `"lateral_mm":-1`) == `"sway[0].lateral_mm": must be 0 to 100000`
}

test "a fault is found in the last section, door or row, as well as the first" {
  car = Car {
    ..coach(),
    sections: [coach_section("body", 0, 20_000, 1500), coach_section("pod", 4000, 5000, 1600)],
    sway: [sideways(0, 0), sideways(50, 0), sideways(120, 0), sideways(130, 0)],
  }

  backward = "from_mm must be less than to_mm"
  (before, after, message) = each(
    (`"to_mm":5000`, `"to_mm":20001`, "a section runs past the end of the car"),
    (`"to_mm":5000`, `"to_mm":4000`, `"sections[1]": ` + backward),
    (`"name":"pod"`, `"name":" "`, `"sections[1].name": can't be blank`),
    (`"to_mm":10500`, `"to_mm":9500`, `"doors[1]": ` + backward),
    (`10500,"half_width_mm":1500`, `10500,"half_width_mm":1600`, off_the_body),
    (`"speed_kmh":130`, `"speed_kmh":120`, `"sway": must be in order of rising speed`),
  )
  expect refusal(before, after, car) == message
}

test "low sections may share the length, but not one millimeter may have only high ones" {
  sections: List<Section> = [
    section_of("duct", 0, 20_000, [(-300, 1501), (300, 1501), (0, 3800)]),
    section_of("rear", 7000, 20_000, [(-1400, 3600), (1400, 3600), (0, 1500)]),
    coach_section("front", 0, 7000, 1400),
  ]
  car = Car { ..coach(), sections, doors: [] }
  (before, after) = each(
    (`"front","from_mm":0`, `"front","from_mm":1`),
    (`"to_mm":7000`, `"to_mm":6999`),
    (`7000,"to_mm":20000`, `7000,"to_mm":19999`),
    ("[0,1500]", "[0,1501]"),
  )
  expect refusal(before, before, car) == "accepted"
  expect refusal(before, after, car)
    == "at every place along the car, a section must have a corner 1500 mm or less above the rails"
}

type Mark = Int where 0 <= it <= 4
type Across = Int where -1 <= it <= 1

const marks = [0, 1, 7000, 19_999, 20_000]

// A triangle between two of the marks. Its lowest corner is on the center line.
data Patch { ends: (Mark, Mark), top: (Across, Across), is_low: Bool }

fn Patch.section(self) -> Section? {
  if @ends.0 == @ends.1 or @top.0 == @top.1 { return none }
  outline: Outline = [(0, if @is_low { 1500 } else { 1501 }), (@top.0, 3000), (@top.1, 3000)]
  section_of("patch", marks[min(@ends.0, @ends.1)], marks[max(@ends.0, @ends.1)], outline)
}

test "a car is accepted just if its low sections have both sides between them, all along it" (
  patches: List<Patch>,
  half: Across,
) {
  whole = Patch { ends: (0, 4), top: (0, half), is_low: true }
  sections = ([whole] + patches).filter_map(patch => patch.section())
  is_whole = marks[..4].all(at => {
    low = sections.filter(section => {
      section.from_mm <= at < section.to_mm and section.outline[0].at.1 == 1500
    })

    xs = low.flat_map(section => section.outline.map(corner => Int(corner.at.0)))
    xs.has(-1) and xs.has(1)
  })

  expect (json.try_decode<Car>(box_json(sections)) is not none) == is_whole
}

fn bogie_refusal(front_mm: Int, rear_mm: Int, wheelbase_mm: Int) -> Text {
  fields = """
    "front_mm":{front_mm},"rear_mm":{rear_mm},"wheelbase_mm":{wheelbase_mm}
    """
  refusal(`"front_mm":3000,"rear_mm":17000,"wheelbase_mm":2000`, fields)
}

test "the two bogies can't run into each other" {
  overlapping = `"bogies": wheelbase_mm must be less than the distance between the pivots`
  expect bogie_refusal(3000, 17_000, 21_000) == overlapping
  expect bogie_refusal(9000, 11_000, 2000) == overlapping
  expect bogie_refusal(9000, 11_000, 1999) == "accepted"
}

test "only a bogie that's shared with the next car has an axle beyond the end" {
  beyond = "a bogie's axles must be within the car's length, unless its pivot is at the very end"
  expect bogie_refusal(3000, 17_000, 12_000) == beyond
  expect bogie_refusal(each(1, 999), 17_000, 2000) == beyond
  expect bogie_refusal(3000, each(19_001, 19_999), 2000) == beyond
  expect bogie_refusal(each(0, 1000), each(19_000, 20_000), 2000) == "accepted"
}

// Whether the coach can be read with these sections, and with this as its only door.
fn accepts_door(take sections: List<Section>, door: Door) -> Bool {
  doors = """
    "doors":[\{"name":"door","from_mm":{door.from_mm},"to_mm":{door.to_mm},
      "half_width_mm":{door.half_width_mm},"height_mm":{door.height_mm}}]
    """
  text = json.encode(Car { ..coach(), sections, doors: [] }).replace(`"doors":[]`, doors)
  _ = json.decode_strict<Car>(text) catch e {
    expect e.public_message() == off_the_body
    return false
  }

  true
}

const off_the_body =
  "a door's sill must be on or within the body, on both sides and all along the doorway"

fn door_at(half_width_mm: Int, height_mm: Int, from_mm: Int = 5000, to_mm: Int = 6000) -> Door {
  Door { name: "door", from_mm, to_mm, half_width_mm, height_mm }
}

test "a door's sill may be flush or set in, but not outside the body" {
  body: List<Section> = [coach_section("body", 0, 20_000, 1400)]
  expect accepts_door(body, each(door_at(1400, 1000), door_at(1400, 3500), door_at(1300, 1100)))
  expect not accepts_door(body, each(door_at(1700, 1000), door_at(1401, 1100)))
  expect not accepts_door(body, each(door_at(1400, 11_300), door_at(1400, 3501), door_at(0, 999)))
}

test "a door's sill has to be within a sloping side, on each side of a lopsided body" {
  // This side is 1,420 mm out at a height of 1,500.
  var body = coach_section("body", 0, 20_000, 1500)
  sill = each(0, 1)
  body.outline[sill].at.0 = [-1400, 1400][sill]
  expect accepts_door([body], door_at(1420, 1500))
  expect not accepts_door([body], door_at(1420, 1499))
}

test "a door's sill may be on any sections, if they hold it all along the doorway" {
  sections: List<Section> = [
    coach_section("body", 0, 20_000, 1400),
    coach_section("second step", 5500, 6000, 1500),
    coach_section("first step", 5000, 5500, 1500),
    coach_section("third step", 6001, 7000, 1500),
  ]
  expect accepts_door(sections, door_at(1500, 1000, 5000, 6000))
  (from_mm, to_mm) = each((4999, 6000), (5000, 6001), (5000, 7000))
  expect not accepts_door(sections, door_at(1500, 1000, from_mm, to_mm))
}
