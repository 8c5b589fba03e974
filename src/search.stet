// Counts up or down to the amount at which one step of a plan ends.
import ../clearance { Finding, assess }
import ./car { Car }
import ./plan { Step }
import ./redraw { Amount, Change, Refused, redraw }
import ./route { Route }

// `car` is as first drawn, and `earlier` is what the steps before this one have done to it.
pub data Search { car: read Car, route: read Route, earlier: [Change], step: read Step }

// What the ordinary check says of an amount. The finding is the route's first that isn't clear.
pub type Trial = passed | failed(Finding) | refused(Text)

pub fn Search.trial(self, amount: Amount) -> Trial {
  car = @car_at(amount) catch e { return :refused(e.reason) }
  assessment = assess(car, @route) catch e { return :refused("{e}") }
  finding = assessment.locations.first_where(finding => finding.verdict.grade is not :clear)
    else return :passed
  :failed(finding)
}

fn Search.car_at(self, amount_mm: Amount) -> Car fails Refused {
  redraw(@car, @earlier + [Change { step: @step, amount_mm }])
}

// The first amount that doesn't pass, counting up from 1.
pub fn Search.end_of_growth(self) -> Amount? {
  for amount in 1..=@step.up_to_mm {
    if @trial(amount) is not :passed { return amount }
  }

  none
}

// The first amount that passes or is refused, counting down from -1.
pub fn Search.end_of_trim(self) -> Amount? {
  for trim in 1..=@step.up_to_mm {
    if @trial(-trim) is not :failed(_) { return -trim }
  }

  none
}
