// The library's way in: reads a car and a route, and judges whether the one clears the other.

pub module

import json
import ./src/assessing
import ./src/boarding
import ./src/car
import ./src/envelope
import ./src/fitting
import ./src/grading
import ./src/obstacles
import ./src/plan
import ./src/redraw
import ./src/route
import ./src/site
import ./src/track
import ./src/train
import ./src/units

// What describes a car.
pub type Car = car.Car
pub type Bogies = car.Bogies
pub type Section = car.Section
pub type BodyOutline = car.BodyOutline
pub type Corner = car.Corner
pub type Span = car.Span
pub type Door = car.Door
pub type Suspension = car.Suspension
pub type Flexibility = car.Flexibility
pub type SwayTable = car.SwayTable
pub type Sway = car.Sway

// What describes a route.
pub type Route = route.Route
pub type Limits = route.Limits
pub type Margin = route.Margin
pub type Location = route.Location
pub type Curve = route.Curve
pub type Meters = route.Meters
pub type Structure = route.Structure
pub type Platform = route.Platform
pub type Outline = route.Outline
pub type Neighbor = route.Neighbor
pub type Gauge = track.Gauge
pub type Tilt = track.Tilt
pub type Side = track.Side

// What describes a plan to widen and lengthen a car.
pub type Plan = plan.Plan
pub type Step = plan.Step
pub type Names = plan.Names
pub type Places = plan.Places
pub type Allowance = plan.Allowance
pub type BadStep = plan.BadStep
pub type NoSteps = plan.NoSteps

// The quantities in all of them.
pub type Name = units.Name
pub type Millimeters = units.Millimeters
pub type Offset = units.Offset
pub type Speed = units.Speed
pub type MovingSpeed = units.MovingSpeed
pub type Degrees = units.Degrees

// What an assessment finds.
pub type Assessment = assessing.Assessment
pub type Finding = assessing.Finding
pub type Grade = grading.Grade
pub type Verdict = grading.Verdict
pub type Gap = site.Gap
pub type Kind = obstacles.Kind
pub type CurveTooTight = train.CurveTooTight
pub type CantTooSteep = train.CantTooSteep
pub type BodyPoint = envelope.BodyPoint
pub type Part = envelope.Part
pub type PlatformGap = boarding.PlatformGap

// What a plan finds.
pub type Fit = fitting.Fit
pub type Outcome = fitting.Outcome
pub type Ending = fitting.Ending
pub type Amount = redraw.Amount

// These refuse a field that they don't know, since a misspelled "curve" would otherwise be taken
// for straight track.
pub fn read_car(text: [u8]) -> Car fails json.Error { json.decode_strict<Car>(text) }
pub fn read_route(text: [u8]) -> Route fails json.Error { json.decode_strict<Route>(text) }
pub fn read_plan(text: [u8]) -> Plan fails json.Error | BadStep | NoSteps { plan.read(text) }

// Grades each location, and the route by its worst. What's proved of that is in src/assessing.stet.
pub fn assess(car: Car, route: Route) -> Assessment fails CurveTooTight | CantTooSteep {
  claim if succeeds { result == assessing.assess(car, route) }

  assessing.assess(car, route)
}

// Runs the plan's steps in order, each on the car that the last left.
pub fn fit(car: Car, route: Route, steps: Plan) -> Fit
    fails BadStep | CurveTooTight | CantTooSteep {
  claim if succeeds { result == fitting.fit(car, route, steps) }

  fitting.fit(car, route, steps)
}
