// Writes an assessment, or what a plan found, for people to read.
import clearance { Assessment, BodyPoint, Finding, Fit, Gap, Outcome, Verdict }
import printf

pub fn report(assessment: Assessment, short: Bool) -> Text {
  if not short { return full_report(assessment) }
  (shown, skipped) = shorten(assessment)
  full_report(shown) + "\nclear locations not shown: {skipped}\n"
}

// Returns the assessment with only the locations that need attention, and how many others it had.
fn shorten(assessment: Assessment) -> (Assessment, Int) {
  // The first line has the same names and grade.
  claim result.0.car == assessment.car and result.0.route == assessment.route
  claim result.0.grade == assessment.grade

  // Each location is either kept, as it is and in its order, or counted.
  claim result.0.locations == assessment.locations.filter(finding => not is_all_clear(finding))
  claim result.1 == assessment.locations.count(finding => is_all_clear(finding))
  claim result.0.locations.size + result.1 == assessment.locations.size

  // I'm never left unaware of a place where I can't run at full speed, or of a door's wide gap.
  claim every finding in assessment.locations {
    if finding.verdict.permitted_kmh < finding.verdict.wanted_kmh
        or finding.excessive_platform_gaps.size > 0 {
      result.0.locations.has(finding)
    }
  }

  locations = assessment.locations.filter(needs_attention)
  (Assessment { ..assessment, locations }, assessment.locations.size - locations.size)
}

spec fn is_all_clear(finding: Finding) -> Bool {
  finding.verdict.grade is :clear and finding.excessive_platform_gaps.size == 0
}

// An excessive platform gap doesn't lower the grade, but it always has to be reported.
fn needs_attention(finding: Finding) -> Bool {
  finding.verdict.grade is not :clear or not finding.excessive_platform_gaps.is_empty()
}

fn full_report(assessment: Assessment) -> Text {
  var lines: List<Text> = ["{assessment.car} on {assessment.route}: {assessment.grade.label}"]
  for finding in assessment.locations {
    lines.push("")
    lines.append(describe(finding))
  }

  printable(lines)
}

pub fn fit_report(fit: Fit, short: Bool) -> Text {
  printable(fit.steps.flat_map(describe_step)) + "\n" + report(fit.assessment, short)
}

// A line break in a name could otherwise pass for another location's grade.
fn printable(lines: [Text]) -> Text {
  lines.map(line => printf.replace_control_chars(line) + "\n").join("")
}

fn describe_step(step: Outcome) -> List<Text> {
  var lines: List<Text> = ["{step.name}: {step_headline(step)}"]
  if step.deciding_gap is some(gap) { lines.append(deciding(gap)) }
  if step.refused is some(reason) { lines.push("  refused: {reason}") }
  lines
}

fn step_headline(step: Outcome) -> Text {
  amount = if step.amount_mm < 0 { "{step.amount_mm} mm" } else { "+{step.amount_mm} mm" }
  match step.ending {
    :all_that_was_asked => "{amount}, all that was asked"
    :stopped_by_location => "{amount}, stopped by {location_of(step)}"
    :stopped_by_refusal => "{amount}, stopped by a refusal"
    :still_fails => "unchanged, trimming still fails at {location_of(step)}"
  }
}

fn location_of(step: Outcome) -> Str { step.location else panic("this ending has a location") }

fn describe(finding: Finding) -> List<Text> {
  verdict = finding.verdict
  var lines: List<Text> = ["{finding.name}: {headline(verdict)}"]
  if verdict.responsible is some(gap) { lines.append(deciding(gap)) }
  for gap in verdict.gaps {
    if some(gap) != verdict.responsible { lines.push("  least gap: {measurement(gap)}") }
  }

  for gap in finding.excessive_platform_gaps {
    lines.push(
      "  excessive platform gap: {gap.gap_mm} mm from {gap.door} to platform {gap.platform} (at most {gap.allowed_mm})"
    )
  }

  lines
}

fn headline(verdict: Verdict) -> Text {
  match verdict.grade {
    :clear => "clear at {verdict.wanted_kmh} km/h"
    :speed_restricted =>
      "speed restricted to {verdict.permitted_kmh} km/h, from {verdict.wanted_kmh}"
    :blocked => "blocked"
  }
}

fn deciding(gap: Gap) -> List<Text> {
  ["  body point: {body_point(gap.body_point)}", "  deciding gap: {measurement(gap)}"]
}

fn measurement(gap: Gap) -> Text {
  speeds = if gap.to_kmh == 0 { "when stopped" } else { "at up to {gap.to_kmh} km/h" }
  "{gap.gap_mm} mm to {gap.kind.name} {gap.obstacle} {speeds} (needs {gap.required_mm})"
}

fn body_point(point: BodyPoint) -> Text {
  part = match point.part {
    :front_end => "front end"
    :middle => "middle of the car"
    :rear_end => "rear end"
    :between => "{point.from_front_mm} mm from the front"
  }

  way = if point.turned { ", turned around" } else { "" }
  "({point.at.0}, {point.at.1}) on {point.section}, nearest {point.nearest_corner}, {part}{way}"
}
