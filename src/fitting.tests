import ./car { Bogies, Section }
import ./plan { Step }
import ./route { Curve, Location, Structure }
import ./samples {
  beside_track, beside_wall, box, box_with_door, box_with_mirror, lengthening, open_track,
  rectangle, section_of, sides, strict_route, wall_here, widening,
}

fn only_step(car: Car, location: Location, step: Step) -> Outcome {
  fit(car, strict_route([location]), [step]).steps[0]
}

fn Outcome.gap(self) -> Gap { @deciding_gap else panic("a location stopped the step") }

fn Outcome.summary(self) -> (Int, Ending, Int?) {
  (@amount_mm, @ending, @deciding_gap.map(gap => gap.gap_mm))
}

test "a car grows until 1 mm more wouldn't be clear, or is trimmed until it is" {
  (wall, up_to, amount, ending, x) = each<(Int, Int, Int, Ending, Int?)>(
    (1650, 500, 150, :stopped_by_location, 1551),
    (1650, 151, 150, :stopped_by_location, 1551),
    (1650, 150, 150, :all_that_was_asked, none),
    (1500, 500, 0, :stopped_by_location, 1401),
    (1499, 500, -1, :stopped_by_location, 1400),
    (1300, 500, -200, :stopped_by_location, 1201),
    (1300, 200, -200, :stopped_by_location, 1201),
    (1300, 199, 0, :still_fails, 1201),
  )
  found = fit(box(), strict_route([wall_here(wall)]), [sides(up_to)])
  outcome = found.steps[0]
  expect outcome.summary() == (amount, ending, x.map(_ => 99))
  expect outcome.deciding_gap.map(gap => gap.body_point.at.0) == x
  expect outcome.refused is none
  half_width = 1400 + amount
  expect found.car.sections[0].outline.map(corner => corner.at)
    == rectangle(-half_width, 200, half_width, 3600)
  expect found.assessment.grade == if ending is :still_fails { :blocked } else { :clear }
}

test "a door that's left behind ends a trim, and one that goes ahead ends growth" {
  car = box_with_door()
  off_the_body = "a door's sill must be on or within the body"
  behind = only_step(car, wall_here(1450), sides(500))
  expect behind.summary() == (0, :still_fails, 50)
  expect (behind.refused else "").starts_with(off_the_body)

  along = fit(car, strict_route([wall_here(1450)]), [widening(["a", "b", "c", "d", "door"], 500)])
  expect (along.steps[0].amount_mm, along.car.doors[0].half_width_mm) == (-50, 1350)

  ahead = only_step(car, wall_here(1650), widening(["door"], 500))
  expect ahead.summary() == (0, :stopped_by_refusal, none)
  expect (ahead.refused else "").starts_with(off_the_body)
}

test "the car's own kind changes with it, and the traffic doesn't" {
  double = beside_track(3300)
  right = widening(["b", "c"], 500)
  expect only_step(box(), double, right).summary() == (350, :stopped_by_location, 149)
  expect only_step(Car { ..box(), may_turn: true }, double, right).summary()
    == (175, :stopped_by_location, 148)

  body = section_of("body", 0, 20_000, rectangle(-1700, 200, 1700, 3600))
  route = Route {
    ..strict_route([double]),
    traffic: [Car { ..box(), name: "wide", sections: [body] }],
  }

  outcome = fit(box(), route, [sides(500)]).steps[0]
  expect outcome.summary() == (50, :stopped_by_location, 149)
  expect outcome.gap().obstacle == "wide on up"
}

fn curved_line() -> Route {
  var location = Location { ..wall_here(1700), curve: Curve { toward: :right, radius_m: 160 } }
  location.structures.push(Structure { name: "outer", outline: rectangle(-2250, 0, -1750, 5000) })
  strict_route([location])
}

fn Fit.amounts(self) -> List<Int> { @steps.map(step => Int(step.amount_mm)) }

fn Fit.lengths(self) -> (Int, Int, Int) {
  (@car.length_mm, @car.bogies.front_mm, @car.bogies.rear_mm)
}

test "length is stopped at the middle or the ends, by where it's put" {
  middle = fit(box(), curved_line(), [lengthening([10_000], 5000)]).steps[0]
  expect (middle.amount_mm, middle.gap().obstacle) == (1869, "wall")
  expect middle.gap().body_point.part == :middle

  ends = fit(box(), curved_line(), [lengthening([1000, 19_000], 5000)])
  expect (ends.amounts(), ends.steps[0].gap().obstacle) == ([1454], "outer")
  expect ends.steps[0].gap().body_point.part == :front_end
  expect ends.lengths() == (22_908, 4454, 18_454)

  both = fit(box(), curved_line(), [lengthening([10_000], 5000), lengthening([1000, 17_500], 5000)])
  expect (both.amounts(), both.lengths()) == ([1869, 1118], (24_105, 4118, 19_987))
}

test "lengthening where two sections meet stretches the rear one" {
  (place, joint) = each((8000, 8000), (7999, 8500))
  body = box().sections[0]
  car = Car {
    ..box(),
    sections: [Section { ..body, to_mm: 8000 }, Section { ..body, from_mm: 8000 }],
  }

  found = fit(car, strict_route([open_track()]), [lengthening([place], 500)])
  expect found.car.sections.map(section => (section.from_mm, section.to_mm))
    == [(0, joint), (joint, 20_500)]
  expect found.lengths() == (20_500, 3000, 17_500)
}

test "width and length compete for the same room" {
  length_first = fit(box(), curved_line(), [lengthening([10_000], 1000), sides(500)])
  expect length_first.amounts() == [1000, 20]
  expect length_first.steps[0].ending == :all_that_was_asked
  expect fit(box(), curved_line(), [sides(500), lengthening([10_000], 1000)]).amounts() == [43, 30]
}

fn beside_post() -> Location {
  Location {
    ..open_track(),
    structures: [Structure { name: "post", outline: rectangle(1700, 0, 1710, 5000) }],
  }
}

test "growth stops at a post, although there's room beyond it" {
  outward = widening(["e", "f", "g", "h"], 2000)
  expect only_step(box_with_mirror(1400), beside_post(), outward).amount_mm == 150
  expect only_step(box_with_mirror(1810), beside_post(), outward).amount_mm == 2000
}

test "a trim takes the first room that it comes to" {
  var location = beside_post()
  location.structures.append(wall_here(2060).structures)
  inward = widening(["e", "f", "g", "h"], 2000)
  expect only_step(box_with_mirror(2000), location, inward).amount_mm == -90
}

test "a plan goes on after a step that's no help" {
  found =
    fit(box(), strict_route([wall_here(1300)]), [widening(["a", "d"], 50), sides(500), sides(500)])
  expect found.steps.map(step => step.summary())
    == [(0, :still_fails, -100), (-200, :stopped_by_location, 99), (0, :stopped_by_location, 99)]
}

test "the location that's named is the first that isn't clear, and not the worst" {
  route = strict_route([1900, 1390, 1300, 1390].map(beside_wall))
  expect fit(box(), route, [sides(50)]).steps[0].location == "wall at 1390"
  expect fit(box(), route, [sides(150)]).steps[0].location == "wall at 1300"
}

test "a trim that reaches the center line reports the last car before it" {
  outcome = only_step(box(), wall_here(50), sides(2000))
  expect (outcome.summary(), outcome.gap().body_point.at.0) == ((0, :still_fails, 49), 1)
  expect outcome.refused == "a trim can't take a corner or a sill to the center line"
  expect only_step(box(), wall_here(50), sides(1399)).refused is none
}

test "a curve that's too tight ends growth, but isn't trimmed for" {
  loop_line =
    strict_route([Location { ..open_track(), curve: Curve { toward: :left, radius_m: 7.1 } }])
  outcome = fit(box(), loop_line, [lengthening([10_000], 500)]).steps[0]
  expect outcome.summary() == (58, :stopped_by_refusal, none)
  expect outcome.refused == "here: the curve is too tight for the bogies of box"

  long = Car { ..box(), bogies: Bogies { ..box().bogies, rear_mm: 17_059 } }
  expect fit(long, loop_line, [lengthening([10_000], 500)]) fails CurveTooTight { .. }
}

test "a bad step is refused, wherever it is in the plan" {
  expect fit(box(), strict_route([open_track()]), [sides(1), widening(["e"], 1)]) fails BadStep {
    number: 2,
    ..,
  }
}
