// Runs a plan, to find how much wider and longer a car can be on a route.
import json { Json }
import ../clearance { Assessment, assess }
import ./car { Car }
import ./plan { BadStep, Plan }
import ./redraw { Amount, Change, redraw }
import ./route { Route }
import ./search { Search }
import ./site { CantTooSteep, CurveTooTight, Gap }
import ./units { Name }

// `car` is the one that the last step left.
pub data Fit { steps: List<Outcome>, car: Car, assessment: Assessment }

pub data Outcome {
  name: Name,
  amount_mm: Amount,
  ending: Ending,

  // The first location that isn't clear at 1 mm more. If trimming still fails, it's the first at
  // the lowest amount that wasn't refused.
  location: Name? = none,
  deciding_gap: Gap? = none,

  refused: Text? = none,  // the reason, if a refusal ended the count
}

pub type Ending = all_that_was_asked | stopped_by_location | stopped_by_refusal | still_fails

pub Fit is Json

pub fn fit(car: Car, route: Route, steps: Plan) -> Fit
    fails BadStep | CurveTooTight | CantTooSteep {
  plan.check(steps, car)

  // A car that's refused as drawn is never trimmed until it isn't.
  _ = assess(car, route)

  var changes = List<Change>(), outcomes = List<Outcome>()
  for step in steps {
    outcome = outcome_of(Search { car, route, earlier: changes, step })
    changes.push(Change { step, amount_mm: outcome.amount_mm })
    outcomes.push(outcome)
  }

  fitted = redraw(car, changes) catch _ { panic("no step ends on a car that's refused") }
  Fit { steps: outcomes, assessment: assess(fitted, route), car: fitted }
}

fn outcome_of(search: Search) -> Outcome {
  if search.trial(0) is :passed { grown(search) } else { trimmed(search) }
}

fn grown(search: Search) -> Outcome {
  name = search.step.name
  end = search.end_of_growth()
    else return Outcome { name, amount_mm: search.step.up_to_mm, ending: :all_that_was_asked }
  outcome = Outcome { name, amount_mm: end - 1, ending: :stopped_by_location }
  match search.trial(end) {
    :passed => panic("growth ends at an amount that doesn't pass")
    :failed(finding) => outcome.at(finding)
    :refused(reason) => Outcome { ..outcome, ending: :stopped_by_refusal, refused: reason }
  }
}

fn trimmed(search: Search) -> Outcome {
  var outcome = Outcome { name: search.step.name, amount_mm: 0, ending: :still_fails }
  var last_failure = -search.step.up_to_mm
  if search.end_of_trim() is some(end) {
    last_failure = end + 1
    match search.trial(end) {
      :passed => outcome = Outcome { ..outcome, amount_mm: end, ending: :stopped_by_location }
      :failed(_) => panic("a trim ends at an amount that doesn't fail")
      :refused(reason) => outcome.refused = reason
    }
  }

  :failed(finding) = search.trial(last_failure) else panic("each amount before the end fails")
  outcome.at(finding)
}

fn Outcome.at(self, finding: clearance.Finding) -> Outcome {
  Outcome { ..self, location: finding.name, deciding_gap: finding.verdict.responsible }
}
