// Runs a plan, to find how much wider and longer a car can be on a route.
import json { Json }
import ./assessing { Assessment, Finding, assess }
import ./car { Car }
import ./plan { BadStep, Plan }
import ./redraw { Amount, Change, differs_by, redraw }
import ./route { Route }
import ./search { Search }
import ./site { Gap }
import ./train { CantTooSteep, CurveTooTight }
import ./units { Name }

// `car` is the one that the last step left.
pub data Fit { steps: List<Outcome>, car: Car, assessment: Assessment }

pub data Outcome {
  name: Name,
  amount_mm: Amount,
  ending: Ending,

  // The first location that isn't clear at 1 mm more. If trimming still fails, it's the first at
  // the lowest amount that wasn't refused.
  location: Name? = none,
  deciding_gap: Gap? = none,

  refused: Text? = none,  // the reason, if a refusal ended the count
}

pub type Ending = all_that_was_asked | stopped_by_location | stopped_by_refusal | still_fails

pub Fit is Json

pub fn fit(car: Car, route: Route, steps: Plan) -> Fit
    fails BadStep | CurveTooTight | CantTooSteep {
  claim if succeeds { assess(car, route) succeeds }

  // The car differs only by the amounts that are reported, and the assessment is its own.
  claim if succeeds {
    result.steps.size == steps.size
      and differs_by(result.car, car, changes_of(steps, result.steps))
      and result.assessment == assess(result.car, route)
  }

  // Each step runs on the car that those before it left.
  claim if succeeds {
    every index, step in steps {
      result.steps[index] == outcome_of(Search {
        car,
        route,
        earlier: changes_of(steps, result.steps[..index]),
        step,
      })
    }
  }

  plan.check(steps, car)

  // A car that's refused as drawn is never trimmed until it isn't.
  _ = assess(car, route)

  var outcomes = List<Outcome>()
  for step in steps {
    outcomes.push(outcome_of(Search { car, route, earlier: changes_of(steps, outcomes), step }))
  }

  fitted = redraw(car, changes_of(steps, outcomes)) catch _ {
    panic("no step ends on a car that's refused")
  }

  Fit { steps: outcomes, assessment: assess(fitted, route), car: fitted }
}

// What the steps have done that have run so far.
fn changes_of(steps: Plan, outcomes: [Outcome]) -> List<Change> {
  claim result.size == outcomes.size
  claim every index, change in result {
    change.step == steps[index] and change.amount_mm == outcomes[index].amount_mm
  }

  List.filled_by(outcomes.size, index => Change {
    step: steps[index],
    amount_mm: outcomes[index].amount_mm,
  })
}

fn outcome_of(search: Search) -> Outcome {
  spec answer = result.amount_mm
  spec up_to = search.step.up_to_mm
  claim result.name == search.step.name, -up_to <= answer <= up_to

  // A car only grows if it passes as it is, and no amount or location is skipped on the way.
  claim if search.route_is_clear_at(0) { answer >= 0 } else { answer <= 0 }
  claim every amount in 1..=answer {
    search.car_at(amount) succeeds and every location in search.route.locations {
      search.is_graded_or_swept_clear(location, amount)
    }
  }

  // It grows by all that was asked, or else 1 mm more doesn't pass.
  claim if search.route_is_clear_at(0) {
    answer == up_to or not search.route_is_clear_at(answer + 1)
  }

  // A trim is enough, and no smaller one is.
  claim if answer < 0 {
    search.route_is_clear_at(answer)
      and every amount in answer + 1..=0 { search.is_ruled_out(amount) }
  }

  // Unless a refusal ends the count, a step only gives up if no trim would do.
  claim (result.ending is :still_fails) == (answer == 0 and not search.route_is_clear_at(0))
  claim if result.ending is :still_fails and result.refused is none {
    every amount in -up_to..=0 { search.is_ruled_out(amount) }
  }

  if search.trial(0) is :passed { grown(search) } else { trimmed(search) }
}

fn grown(search: Search) -> Outcome {
  name = search.step.name
  end = search.end_of_growth()
    else return Outcome { name, amount_mm: search.step.up_to_mm, ending: :all_that_was_asked }
  outcome = Outcome { name, amount_mm: end - 1, ending: :stopped_by_location }
  match search.trial(end) {
    :passed => panic("growth ends at an amount that doesn't pass")
    :failed(finding) => outcome.at(finding)
    :refused(reason) => Outcome { ..outcome, ending: :stopped_by_refusal, refused: reason }
  }
}

fn trimmed(search: Search) -> Outcome {
  var outcome = Outcome { name: search.step.name, amount_mm: 0, ending: :still_fails }
  var last_failure = -search.step.up_to_mm
  if search.end_of_trim() is some(end) {
    last_failure = end + 1
    match search.trial(end) {
      :passed => outcome = Outcome { ..outcome, amount_mm: end, ending: :stopped_by_location }
      :failed(_) => panic("a trim ends at an amount that doesn't fail")
      :refused(reason) => outcome.refused = reason
    }
  }

  :failed(finding) = search.trial(last_failure) else panic("each amount before the end fails")
  outcome.at(finding)
}

fn Outcome.at(self, finding: Finding) -> Outcome {
  Outcome { ..self, location: finding.name, deciding_gap: finding.verdict.responsible }
}
