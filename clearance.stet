// The library's way in: reads a car and a route, and judges whether the one clears the other.

pub module

import json { Json }
import ./src/boarding { excessive_gaps }
import ./src/car { has_side }
import ./src/envelope
import ./src/fitting
import ./src/grading { judge }
import ./src/obstacles
import ./src/plan
import ./src/redraw
import ./src/route
import ./src/site { Site }
import ./src/track
import ./src/train { cants_fit }
import ./src/units

// What describes a car.
pub type Car = car.Car
pub type Bogies = car.Bogies
pub type Section = car.Section
pub type BodyOutline = car.BodyOutline
pub type Corner = car.Corner
pub type Span = car.Span
pub type Door = car.Door
pub type Suspension = car.Suspension
pub type Flexibility = car.Flexibility
pub type SwayTable = car.SwayTable
pub type Sway = car.Sway

// What describes a route.
pub type Route = route.Route
pub type Limits = route.Limits
pub type Margin = route.Margin
pub type Location = route.Location
pub type Curve = route.Curve
pub type Meters = route.Meters
pub type Structure = route.Structure
pub type Platform = route.Platform
pub type Outline = route.Outline
pub type Neighbor = route.Neighbor
pub type Gauge = track.Gauge
pub type Tilt = track.Tilt
pub type Side = track.Side

// What describes a plan to widen and lengthen a car.
pub type Plan = plan.Plan
pub type Step = plan.Step
pub type Names = plan.Names
pub type Places = plan.Places
pub type Allowance = plan.Allowance
pub type BadStep = plan.BadStep
pub type NoSteps = plan.NoSteps

// The quantities in all of them.
pub type Name = units.Name
pub type Millimeters = units.Millimeters
pub type Offset = units.Offset
pub type Speed = units.Speed
pub type MovingSpeed = units.MovingSpeed
pub type Degrees = units.Degrees

// What an assessment finds.
pub type Grade = grading.Grade
pub type Verdict = grading.Verdict
pub type Gap = site.Gap
pub type Kind = obstacles.Kind
pub type CurveTooTight = train.CurveTooTight
pub type CantTooSteep = train.CantTooSteep
pub type BodyPoint = envelope.BodyPoint
pub type Part = envelope.Part
pub type PlatformGap = boarding.PlatformGap

// What a plan finds.
pub type Fit = fitting.Fit
pub type Outcome = fitting.Outcome
pub type Ending = fitting.Ending
pub type Amount = redraw.Amount

pub data Assessment { car: Name, route: Name, grade: Grade, locations: List<Finding> }
pub data Finding { name: Name, verdict: Verdict, excessive_platform_gaps: List<PlatformGap> }

pub Assessment is Json

// These refuse a field that they don't know, since a misspelled "curve" would otherwise be taken
// for straight track.
pub fn read_car(text: [u8]) -> Car fails json.Error { json.decode_strict<Car>(text) }
pub fn read_route(text: [u8]) -> Route fails json.Error { json.decode_strict<Route>(text) }
pub fn read_plan(text: [u8]) -> Plan fails json.Error | BadStep | NoSteps { plan.read(text) }

pub fn assess(car: Car, route: Route) -> Assessment fails CurveTooTight | CantTooSteep {
  // Every location is judged, in order.
  claim if succeeds {
    result.locations.size == route.locations.size and every index, location in route.locations {
      result.locations[index] == examine(car, route, location)
    }
  }

  // Nothing is graded if any track tilts by more than a fifth of the gauge.
  claim if succeeds {
    every location in route.locations { cants_fit(location, route.gauge_mm) }
  }

  // Nor if the gauge is 0, or any location's radius is above 50,000 m.
  claim route.gauge_mm > 0
  claim every location in route.locations {
    if location.curve is some(curve) { curve.radius_m <= 50_000 }
  }

  // Nor if any car has a stretch that has only high sections, or is drawn on only one side.
  claim has_both_sides(car), every other in route.traffic { has_both_sides(other) }

  // The route has the grade of its worst location.
  claim if succeeds {
    every finding in result.locations { result.grade.severity >= finding.verdict.grade.severity }
  }

  claim if succeeds {
    any finding in result.locations { finding.verdict.grade == result.grade }
  }

  // A route that's called clear can be run at full speed, and one that isn't blocked can be run.
  claim if succeeds {
    every finding in result.locations {
      (result.grade is not :clear or finding.verdict.permitted_kmh == finding.verdict.wanted_kmh)
        and (result.grade is :blocked or finding.verdict.permitted_kmh > 0)
    }
  }

  locations = route.locations.map(location => examine(car, route, location))
  worst =
    locations.max_by(finding => finding.verdict.grade.severity) else panic("a route has a location")
  Assessment { car: car.name, route: route.name, grade: worst.verdict.grade, locations }
}

// Runs the plan's steps in order, each on the car that the last left.
pub fn fit(car: Car, route: Route, steps: Plan) -> Fit
    fails BadStep | CurveTooTight | CantTooSteep {
  claim if succeeds { result == fitting.fit(car, route, steps) }

  fitting.fit(car, route, steps)
}

spec fn has_both_sides(car: Car) -> Bool {
  has_side(car.sections, car.length_mm, :left) and has_side(car.sections, car.length_mm, :right)
}

fn examine(car: Car, route: Route, location: Location) -> Finding
    fails CurveTooTight | CantTooSteep {
  claim if succeeds {
    result.name == location.name
      and result.verdict
        == judge(Site.of(car, route, location), min(location.speed_kmh, car.top_speed_kmh))
  }

  claim if succeeds { cants_fit(location, route.gauge_mm) }

  // Every door is tried at every platform, on the car's own track and against the route's limit.
  claim if succeeds {
    result.excessive_platform_gaps == excessive_gaps(
      car,
      Site.of(car, route, location).track,
      location.platforms,
      route.limits.max_platform_gap_mm,
    )
  }

  site = Site.of(car, route, location)
  Finding {
    name: location.name,
    verdict: judge(site, min(location.speed_kmh, car.top_speed_kmh)),
    excessive_platform_gaps: excessive_gaps(
      car, site.track, location.platforms, route.limits.max_platform_gap_mm,
    ),
  }
}
