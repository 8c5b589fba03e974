import ./samples { beside_wall, box_car, route_of, sideways }

// A wall that gives the swaying car each grade.
table wall_for(grade: Grade) -> Int {
  :clear            => 1600
  :speed_restricted => 1560
  :blocked          => 1500
}

fn swaying_car() -> Car {
  Car { ..box_car(), sway: [sideways(0, 0), sideways(60, 5), sideways(120, 40)] }
}

test "a route has its worst location's grade, wherever that is" (first: Grade, rest: List<Grade>) {
  grades = [first] + rest
  found = assess(swaying_car(), route_of(grades.map(grade => beside_wall(wall_for(grade)))))
  expect found.locations.map(finding => finding.verdict.grade) == grades
  expect (found.grade is :blocked) == grades.has(:blocked)
  expect (found.grade is :clear) == grades.all(grade => grade is :clear)
}

test "a location is judged at its line speed, or the car's top speed if that's lower" {
  route = route_of([60, 61, 300].map(speed_kmh => Location { ..beside_wall(1560), speed_kmh }))
  verdicts = assess(swaying_car(), route).locations.map(finding => finding.verdict)
  expect verdicts.map(verdict => (verdict.wanted_kmh, verdict.grade))
    == [(60, :clear), (61, :speed_restricted), (120, :speed_restricted)]
}

test "a misspelled field is refused" {
  text = json.encode(route_of([beside_wall(1500)]))
  expect read_route(text) == route_of([beside_wall(1500)])
  expect read_route(text.replace(`"structures"`, `"structure"`)) fails json.Error { .. }
  expect read_car(
    json.encode(box_car()).replace(`"name":"box"`, `"name":"box","width":1`)
  ) fails json.Error { .. }
}
