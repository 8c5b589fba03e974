// Decides how fast a car may pass one location.
import json { Json }
import ./car { Facing }
import ./envelope { Envelope }
import ./site { Gap, Site, keeps_off }
import ./speeds { bands_up_to }
import ./units { MovingSpeed, Speed }

pub table Grade    | severity: Int | label: Str {
  clear            | 0             | "clear"
  speed_restricted | 1             | "speed restricted"
  blocked          | 2             | "blocked"
}

pub type Verdict {
  pub readonly grade: Grade,
  pub readonly wanted_kmh: MovingSpeed,
  pub readonly permitted_kmh: Speed,

  // The gap that forbids going faster. If nothing does, it's the one with the least to spare, and
  // it's none only if there's nothing to clear.
  pub readonly responsible: Gap?,

  // The least gap to each obstacle, at any speed up to the wanted one.
  pub readonly gaps: List<Gap>,
}
  claim @permitted_kmh <= @wanted_kmh
  claim (@grade is :clear) == (@permitted_kmh == @wanted_kmh)
  claim (@grade is :blocked) == (@permitted_kmh == 0)

pub Verdict is Json

pub spec fn all_meet_limits(gaps: [Gap]) -> Bool {
  every gap in gaps { gap.gap_mm >= gap.required_mm }
}

pub spec fn is_tightest(gap: Gap, gaps: [Gap]) -> Bool {
  every other in gaps {
    gap.gap_mm - gap.required_mm <= other.gap_mm - other.required_mm
  }
}

pub fn judge(site: Site, wanted: MovingSpeed) -> Verdict {
  require wanted <= site.car.top_speed_kmh

  claim result.wanted_kmh == wanted

  // Whoever is given a speed can also go slower, and stop.
  claim if result.grade is not :blocked {
    every band in bands_up_to(site.car.sway, result.permitted_kmh) {
      all_meet_limits(site.gaps(band))
    }
  }

  // A car is only held back by a gap that would be too small if it were permitted 1 km/h more.
  claim if result.grade is not :clear {
    result.responsible is some(gap)
      and gap.gap_mm < gap.required_mm
      and any band in bands_up_to(site.car.sway, result.permitted_kmh + 1) {
        site.gaps(band).has(gap) and is_tightest(gap, site.gaps(band))
      }
  }

  // No gap that's reported is more than was measured at any speed.
  claim result.gaps.size == site.obstacles.size
  claim every band in bands_up_to(site.car.sway, wanted) {
    every index, gap in site.gaps(band) { result.gaps[index].gap_mm <= gap.gap_mm }
  }

  // And each of them was measured at some speed.
  claim every index, gap in result.gaps {
    any band in bands_up_to(site.car.sway, wanted) { site.gaps(band)[index] == gap }
  }

  // One is only named with the car turned if no speed has as small a gap with it as drawn.
  claim every band in bands_up_to(site.car.sway, wanted) {
    every index, gap in site.gaps(band) {
      if result.gaps[index].body_point.turned and not gap.body_point.turned {
        result.gaps[index].gap_mm < gap.gap_mm
      }
    }
  }

  // A clear location names the gap with the least to spare, if there's anything to clear.
  claim (result.responsible is none) == (site.obstacles.size == 0)
  claim if result.grade is :clear and result.responsible is some(gap) {
    result.gaps.has(gap) and is_tightest(gap, result.gaps)
  }

  // A clear location has no gap that's too small, and any other has one.
  claim (result.grade is :clear) == all_meet_limits(result.gaps)

  measured = bands_up_to(site.car.sway, wanted).map(band => site.gaps(band))
  gaps = List.filled_by(site.obstacles.size, obstacle => least(measured, obstacle))
  row = measured.find_where(each => not are_wide_enough(each)) else return Verdict {
    grade: :clear,
    wanted_kmh: wanted,
    permitted_kmh: wanted,
    responsible: tightest(gaps),
    gaps,
  }

  (permitted, too_fast) = fastest_within(site, row, wanted, measured[row])

  // The slower rows passed whole, and 1 km/h more than is permitted falls in the row that failed.
  spec rows = site.car.sway
  prove every slower in 0..row {
    speeds.band(rows, slower, permitted) == speeds.band(rows, slower, wanted)
  }

  prove every slower in 0..row {
    all_meet_limits(site.gaps(speeds.band(rows, slower, permitted)))
  }

  prove speeds.row_for(rows, permitted) <= row
  prove if permitted > 0 and speeds.row_for(rows, permitted) == row {
    all_meet_limits(site.gaps(speeds.band(rows, row, permitted)))
  }

  prove row <= speeds.row_for(rows, permitted + 1)
  prove site.gaps(bands_up_to(rows, permitted + 1)[row]) == too_fast

  Verdict {
    grade: if permitted == 0 { :blocked } else { :speed_restricted },
    wanted_kmh: wanted,
    permitted_kmh: permitted,
    responsible: tightest(too_fast),
    gaps,
  }
}

// Whether `judge` would call it clear. This is far quicker for a car that overlaps something.
pub fn is_clear(site: Site, wanted: MovingSpeed) -> Bool {
  require wanted <= site.car.top_speed_kmh
  claim if judge(site, wanted) returns verdict { result == (verdict.grade is :clear) }

  // Measuring an overlap's depth is slow, so first look in every band for anything that's too near.
  bands = bands_up_to(site.car.sway, wanted)
  for band in bands {
    if site.is_too_near(band) {
      prove if site.gaps(band) returns gaps { not all_meet_limits(gaps) }
      return false
    }
  }

  // That search is only proved right when it finds something. So before it says yes, this measures
  // the gaps just as `judge` does, which is quick now that nothing overlaps.
  bands.all(band => are_wide_enough(site.gaps(band)))
}

// At a speed that's permitted, no edge that's swept comes too close to an edge of anything,
// whichever way the car may face.
pub proof fn a_permitted_speed_keeps_its_distance(
  site: Site,
  wanted: MovingSpeed,
  band: speeds.Band,
  facing: Facing,
) {
  require wanted <= site.car.top_speed_kmh
  require judge(site, wanted).grade is not :blocked
  require bands_up_to(site.car.sway, judge(site, wanted).permitted_kmh).has(band)
  require facing is :as_drawn or site.car.may_turn

  claim if site.gaps(band) returns _ {
    every obstacle in site.obstacles {
      keeps_off(
        Envelope.of(site.car, site.track, band, facing).shapes,
        obstacle,
        obstacle.required_mm,
      )
    }
  }

  if site.gaps(band) returns gaps {
    // The speed was only permitted because these fit.
    prove all_meet_limits(gaps)
    prove every index, obstacle in site.obstacles { gaps[index].gap_mm >= obstacle.required_mm }
  }
}

// Searches the speeds of the first row that fails, given its gaps. Returns the fastest that's
// permitted, and the gaps that forbid more.
fn fastest_within(
  site: Site,
  row: Size,
  wanted: MovingSpeed,
  failed: List<Gap>,
) -> (Speed, List<Gap>) {
  spec rows = site.car.sway
  proved require row < rows.size, speeds.band(rows, row, wanted).from_kmh < wanted
  proved require failed == site.gaps(speeds.band(rows, row, wanted)), not all_meet_limits(failed)
  claim speeds.band(rows, row, wanted).from_kmh <= result.0 < wanted
  claim if row == 0 { result.0 == 0 } else { result.0 < rows[row].speed_kmh }
  claim result.0 == speeds.band(rows, row, wanted).from_kmh
    or all_meet_limits(site.gaps(speeds.band(rows, row, result.0)))
  claim result.1 == site.gaps(speeds.band(rows, row, result.0 + 1)), not all_meet_limits(result.1)

  whole = speeds.band(site.car.sway, row, wanted)
  var safe = whole.from_kmh, unsafe = whole.to_kmh, too_fast = failed
  while unsafe - safe > 1 {
    invariant whole.from_kmh <= safe <= unsafe <= whole.to_kmh, row == 0 or safe < unsafe

    // `safe` starts at the top of the row before, which has passed, and only moves to a speed that
    // fits.
    invariant safe == whole.from_kmh or all_meet_limits(site.gaps(speeds.band(rows, row, safe)))
    invariant too_fast == site.gaps(speeds.band(rows, row, unsafe)), not all_meet_limits(too_fast)

    speed = (safe + unsafe) / 2
    gaps = site.gaps(speeds.band(site.car.sway, row, speed))
    if are_wide_enough(gaps) {
      safe = speed
    } else {
      unsafe = speed
      too_fast = gaps
    }
  }

  (safe, too_fast)
}

fn are_wide_enough(gaps: [Gap]) -> Bool {
  claim result == all_meet_limits(gaps)

  gaps.all(gap => gap.spare_mm() >= 0)
}

// Of gaps with as much to spare, this prefers one with the car as drawn.
fn tightest(gaps: [Gap]) -> Gap? {
  claim if result is some(gap) { gaps.has(gap) and is_tightest(gap, gaps) } else { gaps.size == 0 }
  claim if not all_meet_limits(gaps) {
    result is some(gap) and gaps.has(gap) and gap.gap_mm < gap.required_mm
  }

  gaps.min_by(gap => (gap.spare_mm(), gap.body_point.turned))
}

// Of equal gaps, this prefers one with the car as drawn, and then takes the slowest band's.
fn least(measured: [List<Gap>], obstacle: Size) -> Gap {
  band = measured.find_min_by(gaps => (gaps[obstacle].gap_mm, gaps[obstacle].body_point.turned))
    else panic("a standstill is always measured")
  measured[band][obstacle]
}
