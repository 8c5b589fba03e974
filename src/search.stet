// Counts up or down to the amount at which one step of a plan ends.
import random
import ../clearance { Finding, assess }
import ./car { Car }
import ./grading { is_clear }
import ./leeway { stays_clear }
import ./plan { Step }
import ./redraw { Amount, Change, Refused, redraw }
import ./route { Location, Route }
import ./site { Site }

// `car` is as first drawn, and `earlier` is what the steps before this one have done to it.
pub data Search { car: read Car, route: read Route, earlier: [Change], step: read Step }

// What the ordinary check says of an amount. The finding is the route's first that isn't clear.
pub type Trial = passed | failed(Finding) | refused(Text)

pub fn Search.trial(self, amount: Amount) -> Trial {
  car = @car_at(amount) catch e { return :refused(e.reason) }
  assessment = assess(car, @route) catch e { return :refused("{e}") }
  finding = assessment.locations.first_where(finding => finding.verdict.grade is not :clear)
    else return :passed
  :failed(finding)
}

fn Search.car_at(self, amount_mm: Amount) -> Car fails Refused {
  redraw(@car, @earlier + [Change { step: @step, amount_mm }])
}

// The first amount that doesn't pass, counting up from 1. A larger one may pass again, so every
// amount below it has to be cleared.
pub fn Search.end_of_growth(self) -> Amount? {
  // In a random order, few locations have less room than all those before them, and the rest
  // usually take one sweep each. The answer is the same in any order.
  var order = List.filled_by(@route.locations.size, index => index)
  var rng = random.new(0)
  rng.shuffle(edit order)

  var end = @step.up_to_mm + 1
  for index in order {
    end = @first_unclear(@route.locations[index], 1, end - 1) else end
  }

  // A sweep doesn't see whether the cars between its two are refused.
  for amount in 1..end {
    _ = @car_at(amount) catch _ { return amount }
  }

  if end <= @step.up_to_mm { end } else { none }
}

// Fewer amounts than this are quicker to try one by one than to sweep.
const least_sweep = 8

// The first of these amounts at which the location isn't clear.
fn Search.first_unclear(self, location: Location, from: Int, to: Int) -> Int? {
  if to - from < least_sweep {
    for amount in from..=to {
      car = @car_at(amount) catch _ { return amount }
      if not @clears(car, location) { return amount }
    }

    return none
  }

  if @sweep_clears(location, from, to) { return none }
  middle = (from + to) / 2
  @first_unclear(location, from, middle) else @first_unclear(location, middle + 1, to)
}

fn Search.sweep_clears(self, location: Location, from: Amount, to: Amount) -> Bool {
  stays_clear(@car_at(from), @car_at(to), @route, location) catch _ { false }
}

fn Search.clears(self, car: Car, location: Location) -> Bool {
  site = Site.of(car, @route, location) catch _ { return false }
  is_clear(site, min(location.speed_kmh, car.top_speed_kmh))
}

// The first amount that passes or is refused, counting down from -1.
pub fn Search.end_of_trim(self) -> Amount? {
  var blocker = 0
  for trim in 1..=@step.up_to_mm {
    car = @car_at(-trim) catch _ { return -trim }

    // One location is enough to fail an amount, and it's likely to be the one that failed the last.
    blocker = @next_unclear(car, blocker) else return -trim
  }

  none
}

// The index of a location that isn't clear, looking on from `start` and then around.
fn Search.next_unclear(self, car: Car, start: Size) -> Size? {
  for index in start..@route.locations.size {
    if not @clears(car, @route.locations[index]) { return index }
  }

  @route.locations[..start].find_where(location => not @clears(car, location))
}
