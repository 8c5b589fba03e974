// These tests run the real main on a simulated machine.
import server/scenarios { CommandResult, run_command, start_command, write_file }
import ./car { Car, Section, Sway }
import ./plan { Step }
import ./route { Curve, Location, Neighbor, Outline, Route, Structure }
import ./samples {
  beside_track, beside_wall, box, box_json, box_with_door, box_with_mirror, lengthening,
  lenient_route, open_track, platform_at, rectangle, section_of, sides, sideways, strict_route,
  swaying_coach, wall_here, wide_box, widening,
}
import ./track { Tilt }

// Runs a test's commands on a machine that has this JSON in the files "car" and "route".
fn with_files(car: Str, route: Str, scene: fn()) {
  scenarios.run(main, autostart: false, files: [("car", car), ("route", route)], scene)
}

fn refusal(message: Str) -> CommandResult {
  CommandResult { exit_code: 2, stderr: "clearance: {message}\n" }
}

fn on_tight_curve(take outline: Outline) -> Location {
  Location {
    ..open_track(),
    curve: Curve { toward: :right, radius_m: 160 },
    structures: [Structure { name: "wall", outline }],
  }
}

// ---- The full report, the JSON and the exit code ----

test "a report has each location's grade, body point and gaps" with scenarios {
  curved = Location { ..beside_wall(1540), curve: Curve { toward: :left, radius_m: 400 } }
  expected = """
    coach on line: blocked

    wall at 1600: clear at 100 km/h
      body point: (1500, 1000) on body, nearest right sill, middle of the car
      deciding gap: 60 mm to structure wall at up to 100 km/h (needs 50)

    wall at 1560: speed restricted to 60 km/h, from 100
      body point: (1500, 1000) on body, nearest right sill, middle of the car
      deciding gap: 20 mm to structure wall at up to 61 km/h (needs 50)
      least gap: 20 mm to structure wall at up to 100 km/h (needs 50)

    wall at 1540: blocked
      body point: (1500, 1000) on body, nearest right sill, front end
      deciding gap: -23 mm to structure wall when stopped (needs 50)
      least gap: -63 mm to structure wall at up to 100 km/h (needs 50)

    """
  route = lenient_route([beside_wall(1600), beside_wall(1560), curved])
  with_files(json.encode(swaying_coach()), json.encode(route), () => {
    expect run_command("car route") == CommandResult { exit_code: 1, stdout: expected }
  })
}

test "a report lists every obstacle, with its kind and its limit" with scenarios {
  busy = Location {
    ..beside_wall(1900),
    speed_kmh: 40,
    tunnels: [Structure { name: "bore", outline: rectangle(-2500, -300, 6000, 3700) }],
    platforms: [platform_at(-1600)],
    neighbors: [Neighbor { name: "down", center: (4000, 0), speed_kmh: 0, tilt: none }],
  }

  route = lenient_route([busy])
  with_files(json.encode(swaying_coach()), json.encode(route), () => {
    expect run_command("car route").stdout.lines()[2..] == [
      "wall at 1900: clear at 40 km/h",
      "  body point: (-1500, 1000) on body, nearest left sill, middle of the car",
      "  deciding gap: 95 mm to platform up at up to 40 km/h (needs 20)",
      "  least gap: 200 mm to tunnel bore when stopped (needs 50)",
      "  least gap: 395 mm to structure wall at up to 40 km/h (needs 50)",
      "  least gap: 995 mm to train coach on down at up to 40 km/h (needs 100)",
    ]
  })
}

test "the middle of the car is midway between the pivots" with scenarios {
  var car = box()
  car.bogies.front_mm = 6000
  route = strict_route([on_tight_curve(rectangle(1600, 0, 2100, 5000))])
  with_files(json.encode(car), json.encode(route), () => {
    expect run_command("car route").stdout.lines()[2..] == [
      "here: clear at 100 km/h",
      "  body point: (1400, 200) on body, nearest b, middle of the car",
      "  deciding gap: 102 mm to structure wall when stopped (needs 100)",
    ]
    assessment = json.parse(run_command("--json car route").stdout)
    point = assessment.at("locations").item(0).at("verdict").at("responsible").at("body_point")
    expect (point.at("part").text(), point.at("from_front_mm").int()) == ("middle", 11_500)
  })
}

test "a car on the next track isn't checked against the walls" with scenarios {
  bore = Structure { name: "bore", outline: rectangle(-1700, -300, 4900, 5000) }
  route = strict_route([Location { ..beside_track(3600), tunnels: [bore] }])
  with_files(json.encode(box()), json.encode(route), () => {
    ran = run_command("car route")
    expect (ran.exit_code, ran.stdout.lines()[2]) == (0, "here: clear at 100 km/h")
    expect ran.stdout.lines()[4..] == [
      "  deciding gap: 300 mm to tunnel bore when stopped (needs 100)",
      "  least gap: 800 mm to train box on up when stopped (needs 150)",
    ]
  })
}

test "an excessive platform gap is reported, and leaves the grade alone" with scenarios {
  route = lenient_route([Location { ..beside_wall(1600), platforms: [platform_at(-1651)] }])
  with_files(json.encode(swaying_coach()), json.encode(route), () => {
    ran = run_command("car route")
    expect ran.exit_code == 0
    expect ran.stdout.lines().last_items(2) == [
      "  excessive platform gap: 151 mm from end door to platform up (at most 150)",
      "  excessive platform gap: 151 mm from middle door to platform up (at most 150)",
    ]
  })
}

test "a name can't add a line to the report" with scenarios {
  route = lenient_route([Location { ..beside_wall(1500), name: "a: clear\nb" }])
  with_files(json.encode(swaying_coach()), json.encode(route), () => {
    expect run_command("car route").stdout.lines()[2] == "a: clear\u{FFFD}b: blocked"
  })
}

test "the JSON has the speeds, the body point and the platform gaps" with scenarios {
  gap = """
    \{"obstacle":"up","kind":"platform","gap_mm":111,"required_mm":20,"from_kmh":60,"to_kmh":100,
    "body_point":\{"section":"body","nearest_corner":"left sill","at":[-1500,1000],
    "part":"middle","from_front_mm":10000,"turned":false}}
    """
  expected = """
    \{"car":"coach","route":"line","grade":"clear","locations":[\{"name":"halt",
    "verdict":\{"grade":"clear","wanted_kmh":100,"permitted_kmh":100,
    "responsible":{gap},"gaps":[{gap}]},
    "excessive_platform_gaps":[
    \{"platform":"up","door":"end door","gap_mm":151,"allowed_mm":150},
    \{"platform":"up","door":"middle door","gap_mm":151,"allowed_mm":150}]}]}
    """
  halt = Location { name: "halt", speed_kmh: 100, curve: none, platforms: [platform_at(-1651)] }
  route = lenient_route([halt])
  with_files(json.encode(swaying_coach()), json.encode(route), () => {
    expect run_command("--json car route").stdout == json.pretty(expected) + "\n"
  })
}

test "only a clear route exits with 0" with scenarios {
  (wall, exit_code, grade) =
    each((1600, 0, "clear"), (1560, 1, "speed_restricted"), (1500, 1, "blocked"))
  route = lenient_route([beside_wall(wall)])
  with_files(json.encode(swaying_coach()), json.encode(route), () => {
    ran = run_command("--json car route")
    expect ran.exit_code == exit_code
    expect json.parse(ran.stdout).at("grade").text() == grade
  })
}

test "a reader that goes away ends the tool with 141" with scenarios {
  route = lenient_route([beside_wall(1600)])
  with_files(json.encode(swaying_coach()), json.encode(route), () => {
    process = start_command("car route")
    process.close_output()
    expect process.wait_for_exit(1m) == 141
  })
}

// ---- Cars that may turn ----

test "a lopsided car that may turn meets its own kind, wide side to wide side" with scenarios {
  (may_turn, x, exit_code, gap_mm, point_x, turned) = each(
    (false, 3300, 0, 300, 1600, false),
    (false, -3300, 0, 300, -1400, false),
    (true, 3300, 1, 100, 1600, false),
    (true, -3300, 1, 100, 1600, true),
  )
  car = Car { ..wide_box(1600), may_turn }
  with_files(json.encode(car), json.encode(strict_route([beside_track(x)])), () => {
    ran = run_command("--json car route")
    expect (ran.stderr, ran.exit_code) == ("", exit_code)
    assessment = json.parse(ran.stdout)
    expect assessment.at("grade").text() == if may_turn { "blocked" } else { "clear" }
    gap = assessment.at("locations").item(0).at("verdict").at("responsible")
    expect gap.at("gap_mm").int() == gap_mm
    expect gap.at("body_point").at("at").item(0).int() == point_x
    expect gap.at("body_point").at("turned").bool() == turned
  })
}

test "a car in the traffic that may turn has one gap, which is the lesser" with scenarios {
  (may_turn, headline, gaps) = each(
    (false, "here: clear at 100 km/h", [(300, "box"), (300, "wide")]),
    (true, "here: blocked", [(100, "wide"), (300, "box")]),
  )
  wide = Car { ..wide_box(1600), may_turn }
  route = Route { ..strict_route([beside_track(3100)]), traffic: [wide] }
  with_files(json.encode(box()), json.encode(route), () => {
    ran = run_command("car route")
    expect ran.stderr == ""
    lines = ran.stdout.lines()
    expect lines[2] == headline
    expect lines[4..] == [
      "  deciding gap: {gaps[0].0} mm to train {gaps[0].1} on up when stopped (needs 150)",
      "  least gap: {gaps[1].0} mm to train {gaps[1].1} on up when stopped (needs 150)",
    ]
  })
}

test "a turned car's body point is in the terms of its own drawing" with scenarios {
  (may_turn, headline, point, gap_mm) = each(
    (false, "clear at 100 km/h", "(-1400, 200) on body, nearest a, front end", 346),
    (true, "blocked", "(1650, 300) on shoe, nearest b, front end, turned around", 97),
  )
  var car = Car { ..box(), may_turn }
  car.sections.push(section_of("shoe", 0, 1000, [(1400, 200), (1650, 300), (1400, 400)]))
  route = strict_route([on_tight_curve(rectangle(-2400, 0, -1900, 5000))])
  with_files(json.encode(car), json.encode(route), () => {
    ran = run_command("car route")
    expect ran.stderr == ""
    expect ran.stdout.lines()[2..] == [
      "here: {headline}",
      "  body point: {point}",
      "  deciding gap: {gap_mm} mm to structure wall when stopped (needs 100)",
    ]
  })
}

// ---- Input that is refused ----

test "input that's refused prints no grade" with scenarios {
  too_tight = Location { ..beside_wall(1600), curve: Curve { toward: :left, radius_m: 5 } }
  route = lenient_route([too_tight])
  with_files(json.encode(swaying_coach()), json.encode(route), () => {
    expect run_command("x route") == refusal(`"x": no such file or folder`)
    expect run_command("route route")
      == refusal(`route: "gauge_mm": line 1: the name at column 16 isn't allowed here`)
    expect run_command("car route")
      == refusal("wall at 1600: the curve is too tight for the bogies of coach")
    expect run_command("car").exit_code == 2
  })
}

// The files "car" and "route" are refused with this message, whatever the options.
fn expect_refusal(message: Str) {
  write_file("plan", json.encode([lengthening([10_000], 5)]))
  for options in ["", " --json", " --short", " --fit plan"] {
    expect run_command("car route{options}") == refusal(message)
  }
}

const too_high =
  "at every place along the car, a section must have a corner 1500 mm or less above the rails"

test "a roof duct doesn't stand in for a missing body" with scenarios {
  var car = box()
  car.sections.push(section_of("duct", 0, 20_000, rectangle(-300, 3600, 300, 3800)))
  whole = json.encode(car)
  route = strict_route([on_tight_curve(rectangle(1600, 0, 2100, 5000))])
  with_files(whole, json.encode(route), () => {
    lines = run_command("car route").stdout.lines()
    expect lines[2] == "here: blocked"
    expect lines[4] == "  deciding gap: 43 mm to structure wall when stopped (needs 100)"

    body = `"body","from_mm":0,"to_mm":`
    write_file("car", whole.replace(body + "20000", body + "2000"))
    expect run_command("car route") == refusal("car: {too_high}")
  })
}

test "a nose has to reach down to 1,500 mm, on a car in the traffic too" with scenarios {
  sections: List<Section> = [
    section_of("body", 1000, 20_000, rectangle(-1400, 200, 1400, 3600)),
    section_of("nose", 0, 1000, rectangle(-1400, 1500, 1400, 3600)),
  ]
  car = Car { ..box(), sections }
  route = Route { ..strict_route([open_track()]), traffic: [car] }
  with_files(json.encode(car), json.encode(route), () => {
    expect run_command("car route").exit_code == 0
    (file, text, path) =
      each(("car", json.encode(car), ""), ("route", json.encode(route), `"traffic[0]": `))
    write_file(file, text.replace(",1500]", ",1501]"))
    expect run_command("car route") == refusal("{file}: {path}{too_high}")
  })
}

fn beside_left_wall(x: Int) -> Location {
  wall = Structure { name: "wall", outline: rectangle(x - 500, 0, x, 5000) }
  Location { ..open_track(), structures: [wall] }
}

fn body_between(left: Int, right: Int, to_mm: Int = 20_000) -> Section {
  section_of("body", 0, to_mm, rectangle(left, 200, right, 3600))
}

const one_sided = "both sides must be drawn: at every place along the car, the sections that have a corner 1500 mm or less above the rails must have corners left and right of the center line"

test "half a body is refused" with scenarios {
  duct = section_of("duct", 0, 20_000, rectangle(-300, 3600, 300, 3800))
  car = box_json(
    each<List<Section>>(
      [body_between(0, 1400)],
      [body_between(-1400, 0)],
      [body_between(0, 1400), duct],
      [body_between(0, 1400), body_between(-1400, 0, 19_999)],
    )
  )
  with_files(car, json.encode(strict_route([beside_left_wall(-1450)])), () => {
    expect_refusal("car: {one_sided}")
  })
}

test "half a body is refused in the traffic too" with scenarios {
  route = json.encode(Route { ..strict_route([beside_left_wall(-1450)]), traffic: [box()] })
  whole = json.encode(box())
  with_files(whole, route.replace(whole, box_json([body_between(0, 1400)])), () => {
    expect_refusal(`route: "traffic[0]": ` + one_sided)
  })
}

test "the two sides may be separate sections, and a millimeter is a side" with scenarios {
  (sections, headline, gap_mm) = each<(List<Section>, Str, Int)>(
    ([body_between(0, 1400), body_between(-1400, 0)], "blocked", 50),
    ([body_between(-1, 1400)], "clear at 100 km/h", 1449),
  )
  with_files(box_json(sections), json.encode(strict_route([beside_left_wall(-1450)])), () => {
    lines = run_command("car route").stdout.lines()
    expect lines[2] == "here: {headline}"
    expect lines[4] == "  deciding gap: {gap_mm} mm to structure wall when stopped (needs 100)"
  })
}

test "a gauge has to be at least 1 mm" with scenarios {
  gauge_mm = each(0, -1, 1)
  route = json.encode(strict_route([open_track()])).replace(":1067,", ":{gauge_mm},")
  with_files(json.encode(box()), route, () => {
    if gauge_mm == 1 {
      expect run_command("car route").stdout == "box on line: clear\n\nhere: clear at 100 km/h\n"
    } else {
      expect_refusal(`route: "gauge_mm": must be 1 to 100000`)
    }
  })
}

fn too_steep(cant_mm: Int) -> CommandResult {
  refusal("here: a cant of {cant_mm} mm is more than one fifth of the gauge")
}

test "a slip in a cant is refused, and the message names the location" with scenarios {
  cant_mm = each(105, 1050, 1067, 10_500)
  location = Location {
    ..open_track(),
    tilt: Tilt { toward: :right, cant_mm: 105 },
    structures: [Structure { name: "lamp", outline: rectangle(1700, 3000, 2200, 3500) }],
  }

  route = json.encode(strict_route([location])).replace(":105}", ":{cant_mm}}")
  with_files(json.encode(box()), route, () => {
    ran = run_command("car route")
    if cant_mm == 105 {
      expect (ran.exit_code, ran.stdout.lines()[2]) == (1, "here: blocked")
    } else {
      expect ran == too_steep(cant_mm)
    }
  })
}

test "a cant may be one fifth of the gauge and no more, on any track" with scenarios {
  (gauge_mm, cant_mm, is_allowed) =
    each((1067, 213, true), (1067, 214, false), (1435, 287, true), (1435, 288, false))
  tilt = Tilt { toward: each(track.Side.all), cant_mm }
  var double = beside_track(5000)
  double.neighbors[0].tilt = tilt
  route = Route { ..strict_route([each(Location { ..open_track(), tilt }, double)]), gauge_mm }
  with_files(json.encode(box()), json.encode(route), () => {
    ran = run_command("car route")
    if is_allowed {
      expect (ran.exit_code, ran.stdout.lines()[2]) == (0, "here: clear at 100 km/h")
    } else {
      expect ran == too_steep(cant_mm)
    }
  })
}

// The route's JSON, with a wall at 1600 inside a curve of this radius.
fn curve_json(radius_m: Str, take neighbors: List<Neighbor> = []) -> Text {
  location = Location { ..on_tight_curve(rectangle(1600, 0, 2100, 5000)), neighbors }
  json.encode(strict_route([location])).replace("160.000", radius_m)
}

test "a radius that's typed in millimeters is refused" with scenarios {
  with_files(json.encode(box()), curve_json(each("160000", "50000.001")), () => {
    expect_refusal(`route: "locations[0].curve.radius_m": must be 1 to 50000`)
  })
}

test "a radius may be 50,000 m, and a neighbor's may be more" with scenarios {
  (route, headline, gap_mm) = each(
    (curve_json("160"), "blocked", 43),
    (curve_json("50000"), "clear at 100 km/h", 199),
    (curve_json("50000", beside_track(-4000).neighbors), "clear at 100 km/h", 199),
  )
  with_files(json.encode(box()), route, () => {
    lines = run_command("car route").stdout.lines()
    expect lines[2] == "here: {headline}"
    expect lines[4] == "  deciding gap: {gap_mm} mm to structure wall when stopped (needs 100)"
  })
}

// ---- Plans, with --fit ----

fn gap_lines(x: Int, gap_mm: Int) -> Text {
  "  body point: ({x}, 200) on body, nearest b, middle of the car\n"
    + "  deciding gap: {gap_mm} mm to structure wall when stopped (needs 100)\n"
}

test "a step says how it ended, above the report for the car that it left" with scenarios {
  (wall, up_to, step, x, exit_code) = each(
    (1650, 500, "sides: +150 mm, stopped by here\n" + gap_lines(1551, 99), 1550, 0),
    (1650, 150, Text("sides: +150 mm, all that was asked\n"), 1550, 0),
    (1500, 500, "sides: +0 mm, stopped by here\n" + gap_lines(1401, 99), 1400, 0),
    (1300, 500, "sides: -200 mm, stopped by here\n" + gap_lines(1201, 99), 1200, 0),
    (1300, 199, "sides: unchanged, trimming still fails at here\n" + gap_lines(1201, 99), 1400, 1),
  )
  car = box()
  with_files(json.encode(car), json.encode(strict_route([wall_here(wall)])), () => {
    write_file("plan", json.encode([sides(up_to)]))
    sections: List<Section> = [section_of("body", 0, 20_000, rectangle(-x, 200, x, 3600))]
    write_file("left", json.encode(Car { ..car, sections }))
    expect run_command("--fit plan car route")
      == CommandResult { exit_code, stdout: step + "\n" + run_command("left route").stdout }
  })
}

const off_the_body =
  "a door's sill must be on or within the body, on both sides and all along the doorway"

test "a refusal is a step's last line" with scenarios {
  (wall, step, lines) = each(
    (1450, sides(500), "sides: unchanged, trimming still fails at here\n" + gap_lines(1400, 50)),
    (1650, widening(["door"], 500), Text("width: +0 mm, stopped by a refusal\n")),
  )
  with_files(json.encode(box_with_door()), json.encode(strict_route([wall_here(wall)])), () => {
    write_file("plan", json.encode([step]))
    expect run_command("car route --fit plan").stdout
      == lines + "  refused: {off_the_body}\n\n" + run_command("car route").stdout
  })
}

test "a refusal stops a step even where a location would too" with scenarios {
  with_files(json.encode(box_with_door()), json.encode(strict_route([wall_here(1500)])), () => {
    write_file("plan", json.encode([Step { ..sides(500), widen: ["b", "c", "door"] }]))
    refused = run_command("--json --fit plan car route")
    expect refused.exit_code == 0
    expect json.equals(json.parse(refused.stdout).at("steps").item(0).json(), """
      \{"name": "sides", "amount_mm": 0, "ending": "stopped_by_refusal", "refused": "{off_the_body}"}
      """)

    write_file("plan", json.encode([Step { ..sides(500), widen: ["a", "b", "c", "d", "door"] }]))
    stopped = run_command("--json --fit plan car route")
    expect stopped.exit_code == 0
    fit = json.parse(stopped.stdout)
    step = fit.at("steps").item(0)
    expect (step.at("amount_mm").int(), step.at("ending").text()) == (0, "stopped_by_location")
    expect step.at("deciding_gap").at("gap_mm").int() == 99
    expect not step.json().contains(`"refused"`)
  })
}

test "a trim that still fails has both its location and its refusal in the JSON" with scenarios {
  with_files(json.encode(box_with_door()), json.encode(strict_route([wall_here(1450)])), () => {
    write_file("plan", json.encode([sides(500)]))
    ran = run_command("--json --fit plan car route")
    expect ran.exit_code == 1
    fit = json.parse(ran.stdout)
    step = fit.at("steps").item(0)
    expect (step.at("amount_mm").int(), step.at("ending").text()) == (0, "still_fails")
    expect (step.at("location").text(), step.at("deciding_gap").at("gap_mm").int()) == ("here", 50)
    expect step.at("refused").text() == off_the_body
    expect clearance.read_car(fit.at("car").json()) == box_with_door()
  })
}

// Moves the car's mirror out by up to 2,000 mm. `gap_mm` is to the train that stops it, if one
// does.
fn expect_mirror_to_grow(car: Car, location: Location, headline: Str, gap_mm: Int?) {
  with_files(json.encode(car), json.encode(strict_route([location])), () => {
    write_file("plan", json.encode([
      Step { ..widening(["e", "f", "g", "h"], 2000), name: "mirror" },
    ]))
    lines = run_command("--fit plan car route").stdout.lines()
    expect lines[0] == "mirror: {headline}"
    if gap_mm is some(gap) {
      expect lines[2].starts_with("  deciding gap: {gap} mm to train")
    }
  })
}

test "growth heeds a neighbor's own tilt" with scenarios {
  (tilt, headline, gap_mm) = each<(Tilt?, Str, Int?)>(
    (Tilt { toward: :left, cant_mm: 100 }, "+768 mm, stopped by here", 149),
    (none, "+2000 mm, all that was asked", none),
  )
  car = Car { ..box_with_mirror(1400, 4500), may_turn: true }
  neighbor = Neighbor { name: "up", center: (5000, 330), speed_kmh: 100, tilt }
  expect_mirror_to_grow(car, Location { ..open_track(), neighbors: [neighbor] }, headline, gap_mm)
}

test "growth heeds a neighbor's own speed" with scenarios {
  (speed_kmh, headline, gap_mm) = each<(Int, Str, Int?)>(
    (100, "+1012 mm, stopped by here", 149),
    (30, "+2000 mm, all that was asked", none),
  )
  var car = Car { ..box_with_mirror(1400, 4500), may_turn: true }
  car.sway = [sideways(0, 0), sideways(30, 0), Sway { ..sideways(100, 0), vertical_mm: 100 }]
  neighbor = Neighbor { name: "up", center: (5000, 330), speed_kmh, tilt: none }
  location = Location { ..open_track(), speed_kmh: 30, neighbors: [neighbor] }
  expect_mirror_to_grow(car, location, headline, gap_mm)
}

test "a step's name can't add a line to the report" with scenarios {
  plan = json.encode([Step { ..sides(1), name: "a\nb" }])
  with_files(json.encode(box()), json.encode(strict_route([wall_here(1650)])), () => {
    write_file("plan", plan)
    expect run_command("--fit plan car route").stdout.lines()[0]
      == "a\u{FFFD}b: +1 mm, all that was asked"
  })
}

const wide_car: Str = embed "../examples/wide-car.json"
const coast_line: Str = embed "../examples/coast-line.json"
const upper_sides: Str = embed "../examples/upper-sides.json"

test "the example car is made clear, and can be saved and checked again" with scenarios {
  with_files(wide_car, coast_line, () => {
    write_file("plan", upper_sides)
    ran = run_command("--fit plan car route")
    gap = "  deciding gap: 99 mm to tunnel east portal at up to 95 km/h (needs 100)"
    expect ran.exit_code == 0
    expect ran.stdout.lines()[..8] == [
      "eaves: -30 mm, stopped by km 5.1 Misaki Tunnel",
      "  body point: (-1441, 3300) on body, nearest left eaves, front end",
      gap,
      "waist: +62 mm, stopped by km 5.1 Misaki Tunnel",
      "  body point: (-1563, 1750) on body, nearest left waist, front end",
      gap,
      "",
      "Wide 21 m car on Coast Line: clear",
    ]
    expect ran.stdout.count("excessive platform gap") == 3

    fit = json.parse(run_command("--json --fit plan car route").stdout)
    waist = fit.at("steps").item(1)
    expect (waist.at("name").text(), waist.at("amount_mm").int()) == ("waist", 62)
    expect waist.at("ending").text() == "stopped_by_location"
    expect waist.at("location").text() == "km 5.1 Misaki Tunnel"
    expect waist.at("deciding_gap").at("body_point").at("at").item(0).int() == -1563

    write_file("saved", fit.at("car").json())
    expect json.equals(run_command("--json saved route").stdout, fit.at("assessment").json())
  })
}

test "a bad plan exits with 2, and names the step at fault" with scenarios {
  (fields, reason) = each(
    (`"widen": ["e"], "up_to_mm": 5`, `no corner or door is named "e"`),
    (`"widen": ["a", "a"], "up_to_mm": 5`, `"widen": can't repeat a name`),
    (`"lengthen_at": [20000], "up_to_mm": 5`, "the place 20000 must be from 0 to 19999"),
    (
      `"widen": ["a"], "lengthen_at": [9], "up_to_mm": 5`,
      "must have one of widen and lengthen_at, not both",
    ),
    (`"widen": ["a"], "up_to_mm": 0`, `"up_to_mm": must be 1 to 10000`),
    (`"widen": ["a"], "up_to_mm": 10001`, `"up_to_mm": must be 1 to 10000`),
  )
  with_files(json.encode(box()), json.encode(strict_route([wall_here(1650)])), () => {
    write_file("plan", `[{"name": "try", ` + fields + "}]")
    expect run_command("--fit plan car route") == refusal("plan: step 1 (try): {reason}")
  })
}

test "a plan that's empty, missing or no list is refused, and so is a bad route" with scenarios {
  with_files(json.encode(box()), json.encode(strict_route([wall_here(1650)])), () => {
    write_file("plan", "[]")
    expect run_command("--fit plan car route") == refusal("plan: a plan needs at least one step")
    expect run_command("--fit x car route") == refusal(`"x": no such file or folder`)
    expect run_command("--fit car car route") == refusal("car: must be a list")

    write_file("plan", json.encode([lengthening([0], 5), lengthening([19_999], 5)]))
    expect run_command("--fit plan car route").exit_code == 0
    steep = Location { ..open_track(), tilt: Tilt { toward: :left, cant_mm: 214 } }
    write_file("route", json.encode(strict_route([steep])))
    expect run_command("--fit plan car route") == too_steep(214)
  })
}

// ---- The short report, with --short ----

// A straight named A has nothing beside it, and the others have a wall.
fn place(name: Str) -> Location {
  if name == "A" { return Location { ..open_track(), name } }
  x = match name {
    "B" => 1520  // speed restricted
    "C" => 1650  // clear
    "D" => 1450  // blocked
    "E" => 1550  // clear, with nothing to spare
    else => panic("no such place")
  }

  Location { ..beside_wall(x), name }
}

fn places(names: Str) -> List<Location> { names.words().map(place) }

fn swaying_box() -> Car {
  Car { ..box(), sway: [sideways(0, 0), sideways(60, 0), sideways(100, 50)] }
}

const restricted_at_b = """

  B: speed restricted to 60 km/h, from 100
    body point: (1400, 200) on body, nearest b, middle of the car
    deciding gap: 70 mm to structure wall at up to 61 km/h (needs 100)
    least gap: 70 mm to structure wall at up to 100 km/h (needs 100)

  """

const blocked_at_d = """

  D: blocked
    body point: (1400, 200) on body, nearest b, middle of the car
    deciding gap: 50 mm to structure wall when stopped (needs 100)
    least gap: 0 mm to structure wall at up to 100 km/h (needs 100)

  """

fn not_shown(count: Int) -> Text { "\nclear locations not shown: {count}\n" }

test "a short report counts the clear locations, and shows the rest in order" with scenarios {
  (names, exit_code, grade, shown, skipped) = each(
    ("A B C D E", 1, "blocked", restricted_at_b + blocked_at_d, 3),
    ("A C E", 0, "clear", Text(""), 3),
    ("D B", 1, "blocked", blocked_at_d + restricted_at_b, 0),
    ("C B C", 1, "speed restricted", Text(restricted_at_b), 2),
  )
  with_files(json.encode(swaying_box()), json.encode(strict_route(places(names))), () => {
    ran = run_command("--short car route")
    expect ran
      == CommandResult { exit_code, stdout: "box on line: {grade}\n{shown}{not_shown(skipped)}" }
    if skipped == 0 {
      expect ran.stdout == run_command("car route").stdout + not_shown(0)
    }
  })
}

test "a short report keeps a clear location that has an excessive platform gap" with scenarios {
  halt = Location { name: "halt", speed_kmh: 100, curve: none, platforms: [platform_at(-1651)] }
  near_enough = Location { ..halt, name: "stop", platforms: [platform_at(-1650)] }
  expected = """
    coach on line: clear

    halt: clear at 100 km/h
      body point: (-1500, 1000) on body, nearest left sill, middle of the car
      deciding gap: 111 mm to platform up at up to 100 km/h (needs 20)
      excessive platform gap: 151 mm from end door to platform up (at most 150)
      excessive platform gap: 151 mm from middle door to platform up (at most 150)

    clear locations not shown: 2

    """
  route = lenient_route([near_enough, halt, beside_wall(1600)])
  with_files(json.encode(swaying_coach()), json.encode(route), () => {
    expect run_command("--short car route") == CommandResult { exit_code: 0, stdout: expected }
  })
}

test "a step still names a location that the short report skips" with scenarios {
  expected = """
    sides: +100 mm, stopped by C
      body point: (1501, 200) on body, nearest b, middle of the car
      deciding gap: 99 mm to structure wall at up to 61 km/h (needs 100)

    box on line: clear

    clear locations not shown: 2

    """
  with_files(json.encode(swaying_box()), json.encode(strict_route(places("A C"))), () => {
    write_file("plan", json.encode([sides(500)]))
    expect run_command("--short --fit plan car route")
      == CommandResult { exit_code: 0, stdout: expected }
  })
}

test "a trim that still fails is followed by the short report" with scenarios {
  start = """
    sides: unchanged, trimming still fails at B
      body point: (1390, 200) on body, nearest b, middle of the car
      deciding gap: 80 mm to structure wall at up to 61 km/h (needs 100)

    box on line: blocked

    """
  with_files(json.encode(swaying_box()), json.encode(strict_route(places("A B C D E"))), () => {
    write_file("plan", json.encode([sides(10)]))
    expect run_command("--short --fit plan car route") == CommandResult {
      exit_code: 1,
      stdout: start + restricted_at_b + blocked_at_d + not_shown(3),
    }
  })
}

test "--short is refused with --json, in either order" with scenarios {
  options = each("--short --json", "--json --short")
  (names, rest) = each(("A C E", "car route"), ("A C", "--fit plan car route"), ("A", "x route"))
  with_files(json.encode(swaying_box()), json.encode(strict_route(places(names))), () => {
    write_file("plan", json.encode([sides(500)]))
    expect run_command("{options} {rest}")
      == refusal("--short can't be used with --json (see --help)")
  })
}

test "--short refuses bad input in the same words" with scenarios {
  steep = Location { ..place("A"), tilt: Tilt { toward: :left, cant_mm: 214 } }
  with_files(
    json.encode(swaying_box()),
    json.encode(strict_route([steep, place("C"), place("E")])),
    () => {
      expect run_command(each("--short car route", "car route"))
        == refusal("A: a cant of 214 mm is more than one fifth of the gauge")
    },
  )
}

type Stop = open | clear | restricted | blocked | wide_gap | blocked_with_wide_gap

fn Stop.location(self, name: Str) -> Location {
  location = match self {
    :open => open_track()
    :clear | :wide_gap => beside_wall(1600)
    :restricted => beside_wall(1560)
    :blocked | :blocked_with_wide_gap => beside_wall(1500)
  }

  edge = if self is :wide_gap | :blocked_with_wide_gap { -1651 } else { -1650 }
  Location { ..location, name, platforms: if self is :open { [] } else { [platform_at(edge)] } }
}

type Stops = List<(Stop, Bool)> where 1 <= it.size <= 8

// The names repeat, and one of them reads like a grade.
test "a short report is the full one, less what it counts" (stops: Stops) with scenarios {
  locations =
    stops.map(((stop, is_odd)) => stop.location(if is_odd { "a: clear\n\nb" } else { "a" }))
  route = lenient_route(locations)
  with_files(json.encode(swaying_coach()), json.encode(route), () => {
    full = run_command("car route")
    paragraphs = full.stdout.trim_end().split_text("\n\n").list()
    expect paragraphs.size == 1 + stops.size

    var expected = "{paragraphs[0]}\n", skipped = 0
    for index, (stop, _) in stops {
      if stop is :open | :clear {
        skipped += 1
      } else {
        expected.add("\n{paragraphs[index + 1]}\n")
      }
    }

    expect run_command("--short car route")
      == CommandResult { exit_code: full.exit_code, stdout: expected + not_shown(skipped) }
  })
}
