// The ordinary check: judges a car at every location of a route, and grades the route.
import json { Json }
import ./boarding { PlatformGap, excessive_gaps }
import ./car { Car, has_side }
import ./grading { Grade, Verdict, judge }
import ./route { Location, Route }
import ./site { Site }
import ./train { CantTooSteep, CurveTooTight, cants_fit }
import ./units { Name }

pub data Assessment { car: Name, route: Name, grade: Grade, locations: List<Finding> }
pub data Finding { name: Name, verdict: Verdict, excessive_platform_gaps: List<PlatformGap> }

pub Assessment is Json

pub fn assess(car: Car, route: Route) -> Assessment fails CurveTooTight | CantTooSteep {
  // Every location is judged, in order.
  claim if succeeds {
    result.locations.size == route.locations.size and every index, location in route.locations {
      result.locations[index] == examine(car, route, location)
    }
  }

  // Nothing is graded if any track tilts by more than a fifth of the gauge.
  claim if succeeds {
    every location in route.locations { cants_fit(location, route.gauge_mm) }
  }

  // Nor if the gauge is 0, or any location's radius is above 50,000 m.
  claim route.gauge_mm > 0
  claim every location in route.locations {
    if location.curve is some(curve) { curve.radius_m <= 50_000 }
  }

  // Nor if any car has a stretch that has only high sections, or is drawn on only one side.
  claim has_both_sides(car), every other in route.traffic { has_both_sides(other) }

  // The route has the grade of its worst location.
  claim if succeeds {
    every finding in result.locations { result.grade.severity >= finding.verdict.grade.severity }
  }

  claim if succeeds {
    any finding in result.locations { finding.verdict.grade == result.grade }
  }

  // A route that's called clear can be run at full speed, and one that isn't blocked can be run.
  claim if succeeds {
    every finding in result.locations {
      (result.grade is not :clear or finding.verdict.permitted_kmh == finding.verdict.wanted_kmh)
        and (result.grade is :blocked or finding.verdict.permitted_kmh > 0)
    }
  }

  locations = route.locations.map(location => examine(car, route, location))
  worst =
    locations.max_by(finding => finding.verdict.grade.severity) else panic("a route has a location")
  Assessment { car: car.name, route: route.name, grade: worst.verdict.grade, locations }
}

spec fn has_both_sides(car: Car) -> Bool {
  has_side(car.sections, car.length_mm, :left) and has_side(car.sections, car.length_mm, :right)
}

fn examine(car: Car, route: Route, location: Location) -> Finding
    fails CurveTooTight | CantTooSteep {
  claim if succeeds {
    result.name == location.name
      and result.verdict
        == judge(Site.of(car, route, location), min(location.speed_kmh, car.top_speed_kmh))
  }

  claim if succeeds { cants_fit(location, route.gauge_mm) }

  // Every door is tried at every platform, on the car's own track and against the route's limit.
  claim if succeeds {
    result.excessive_platform_gaps == excessive_gaps(
      car,
      Site.of(car, route, location).track,
      location.platforms,
      route.limits.max_platform_gap_mm,
    )
  }

  site = Site.of(car, route, location)
  Finding {
    name: location.name,
    verdict: judge(site, min(location.speed_kmh, car.top_speed_kmh)),
    excessive_platform_gaps: excessive_gaps(
      car, site.track, location.platforms, route.limits.max_platform_gap_mm,
    ),
  }
}
