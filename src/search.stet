// Counts up or down to the amount at which one step of a plan ends.
import random
import ./assessing { Finding, assess }
import ./car { Car }
import ./grading { is_clear, judge }
import ./leeway { stays_clear }
import ./plan { Step }
import ./redraw { Amount, Change, Refused, differs_by, redraw }
import ./route { Location, Route }
import ./site { Clash, Site }

// `car` is as first drawn, and `earlier` is what the steps before this one have done to it.
pub data Search { car: read Car, route: read Route, earlier: [Change], step: read Step }

// What the ordinary check says of an amount. The finding is the route's first that isn't clear.
pub type Trial = passed | failed(Finding) | refused(Text)

pub fn Search.trial(self, amount: Amount) -> Trial {
  claim (result is :passed) == @route_is_clear_at(amount)

  car = @car_at(amount) catch e { return :refused(e.reason) }
  assessment = assess(car, @route) catch e { return :refused("{e}") }
  finding = assessment.locations.first_where(finding => finding.verdict.grade is not :clear)
    else return :passed
  :failed(finding)
}

// Whether the ordinary check calls the route clear, for the car with this amount.
pub spec fn Search.route_is_clear_at(self, amount: Amount) -> Bool {
  @car_at(amount) returns car and assess(car, @route) returns found and found.grade is :clear
}

// Whether it never does. Unlike `not @route_is_clear_at(amount)`, this needn't show that the check
// returns.
pub spec fn Search.is_ruled_out(self, amount: Amount) -> Bool {
  if @car_at(amount) returns car and assess(car, @route) returns found { found.grade is not :clear }
}

pub fn Search.car_at(self, amount_mm: Amount) -> Car fails Refused {
  claim if succeeds {
    differs_by(result, @car, @earlier + [Change { step: @step, amount_mm }])
  }

  redraw(@car, @earlier + [Change { step: @step, amount_mm }])
}

// Whether the ordinary check calls this one location clear. A curve that's too tight for the car
// isn't clear.
fn Search.is_graded_clear(self, car: Car, location: Location) -> Bool {
  claim if result { Site.of(car, @route, location) succeeds }
  claim if Site.of(car, @route, location) returns site
      and judge(site, min(location.speed_kmh, car.top_speed_kmh)) returns verdict {
    result == (verdict.grade is :clear)
  }

  site = Site.of(car, @route, location) catch _ { return false }
  is_clear(site, min(location.speed_kmh, car.top_speed_kmh))
}

// ---- Growth ----

// Whether the location was graded clear at this amount, or was swept over a range that has it.
pub spec fn Search.is_graded_or_swept_clear(self, location: Location, amount: Amount) -> Bool {
  opaque

  (@car_at(amount) returns car and @is_graded_clear(car, location)) or any from in 1..=amount {
    any to in amount..=10_000 { @is_swept_clear(location, from, to) }
  }
}

// The first amount that doesn't pass, counting up from 1. A larger one may pass again, so every
// amount below it has to be cleared.
pub fn Search.end_of_growth(self) -> Amount? {
  claim if result is some(end) { 1 <= end <= @step.up_to_mm }
  claim every amount in 1..(result else (@step.up_to_mm + 1)) {
    @car_at(amount) succeeds
      and every location in @route.locations { @is_graded_or_swept_clear(location, amount) }
  }

  // In a random order, few locations have less room than all those before them, and the rest
  // usually take one sweep each. The answer is the same in any order.
  var order = List.filled_by(@route.locations.size, index => index)
  var rng = random.new(0)
  rng.shuffle(edit order)

  var end = @step.up_to_mm + 1
  for rank, index in order {
    invariant 1 <= end <= @step.up_to_mm + 1
    invariant every done in order[..rank] {
      every amount in 1..end { @is_graded_or_swept_clear(@route.locations[done], amount) }
    }

    end = @first_unclear_amount(@route.locations[index], 1, end - 1) else end
  }

  prove every index in 0..@route.locations.size { order.has(index) }
  prove every location in @route.locations {
    every amount in 1..end { @is_graded_or_swept_clear(location, amount) }
  }

  // A sweep doesn't see whether the cars between its two are refused.
  for amount in 1..end {
    _ = @car_at(amount) catch _ { return amount }
  }

  if end <= @step.up_to_mm { end } else { none }
}

// Fewer amounts than this are quicker to try one by one than to sweep.
const least_sweep = 8

// The first of these amounts at which the location isn't clear.
fn Search.first_unclear_amount(self, location: Location, from: Int, to: Int) -> Int? {
  decreases to - from
  require 1 <= from, 0 <= to <= 10_000
  claim if result is some(end) { from <= end <= to }
  claim every amount in from..(result else (to + 1)) { @is_graded_or_swept_clear(location, amount) }

  if to - from < least_sweep {
    for amount in from..=to {
      car = @car_at(amount) catch _ { return amount }
      if not @is_graded_clear(car, location) { return amount }
    }

    return none
  }

  if @is_swept_clear(location, from, to) { return none }
  middle = (from + to) / 2
  @first_unclear_amount(location, from, middle) else @first_unclear_amount(location, middle + 1, to)
}

// Whether one sweep shows the location to be clear at all of these amounts. It may be clear even if
// this is false.
fn Search.is_swept_clear(self, location: Location, from: Amount, to: Amount) -> Bool {
  stays_clear(@car_at(from), @car_at(to), @route, location) catch _ { false }
}

// ---- Trims ----

// The first amount that passes or is refused, counting down from -1.
pub fn Search.end_of_trim(self) -> Amount? {
  claim if result is some(end) { -@step.up_to_mm <= end <= -1 }
  claim every amount in (result else (-@step.up_to_mm - 1)) + 1..0 {
    @car_at(amount) succeeds and @is_ruled_out(amount)
  }

  var blocker = 0, clash: Clash? = none
  for trim in 1..=@step.up_to_mm {
    car = @car_at(-trim) catch _ { return -trim }

    // One clash is enough to fail an amount, and it's likely to be the one that failed the last.
    if clash is some(last) and @is_stopped_by(last, car, blocker) { continue }
    blocker = @next_unclear_index(car, blocker) else return -trim
    clash = Clash.worst(car, @route, @route.locations[blocker]) catch _ { none }
  }

  none
}

// Whether the clash remains at the location with this index.
fn Search.is_stopped_by(self, clash: Clash, car: Car, index: Size) -> Bool {
  claim if result and assess(car, @route) returns found {
    found.locations[index].verdict.grade is not :clear and found.grade is not :clear
  }

  clash.remains(car, @route, @route.locations[index]) catch _ { false }
}

// The index of a location that isn't clear, looking on from `start` and then around.
fn Search.next_unclear_index(self, car: Car, start: Size) -> Size? {
  claim if result is some(index) and assess(car, @route) returns found {
    found.locations[index].verdict.grade is not :clear and found.grade is not :clear
  }

  for index in start..@route.locations.size {
    if not @is_graded_clear(car, @route.locations[index]) { return index }
  }

  @route.locations[..start].find_where(location => not @is_graded_clear(car, location))
}
