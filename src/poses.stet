// Cuts a body's roll into steps, so that the area at a lower speed is inside that at a higher one.
//
// That has to hold to the micrometer, or a gap with nothing to spare could pass at one speed and
// fail at a lower one. So the steps are those of the whole sway row, and a lower speed only stops
// sooner. Its last step is in parts: some tenths, then some hundredths and some thousandths. Each
// part is either one that a higher speed has too, or lies inside one that has a higher rank, and
// each rank is widened by enough to hide the rounding of those below it.
part of envelope

// One position of the body on its bogies. `shift` is to the right, and `lift` is up.
data Pose { roll: Turn, roll_center: Int, shift: Int, lift: Int }

// A clockwise rotation.
data Turn { sin: F64, cos: F64 }

// Each list of poses has the four extremes of shift and lift, at one roll or at each of two. Its
// first pose has the least of both, and its last has the most.
data Poses { first: List<Pose>, last: List<Pose>, steps: List<RollStep> }

// `parts` cover as much of the whole step as the band's speeds reach.
data RollStep { whole: List<Pose>, parts: List<RollPart> }

// The poses are already widened for the part's rank. Their overhang has yet to be, by
// `overhang_margin` micrometers to each side.
data RollPart { poses: List<Pose>, overhang_margin: Int }

// Some thousandths of a step.
data Portion { from: Int, to: Int, rank: Int }

// The roll is swept a degree at a time. Over that, a corner 3 m from the roll center strays about
// 0.1 mm from a straight line.
const max_roll_step = math.pi / 180.0

// A step that's cut short is counted in these units, which are numbers of thousandths. One portion
// has from 1 to 9 of a unit, and a longer portion has a higher rank. So the thousandths have ranks
// 1 to 9, the hundredths 10 to 18, the tenths 19 to 27, and a whole step 28.
const portion_units = [1, 10, 100]
const ranks_per_unit = 9
const whole_step = Portion { from: 0, to: 1000, rank: portion_units.size * ranks_per_unit + 1 }

// How many micrometers each rank adds. A part's posed corners may be rounded outward, and those of
// the part around it inward. They're rounded again when they're moved by the overhang.
const pose_margin_per_rank = 2
const overhang_margin_per_rank = 1

fn Poses.of(drawn: [Point], movement: Movement, track: Track) -> Poses {
  roll = movement.roll
  range = roll.row_end - roll.start
  count = max(1, rounded_up(range.abs() / max_roll_step))
  angle = range / F64(count)
  share = if roll.grows_with_speed { (roll.end - roll.start) / range } else { 1.0 }
  thousandths = max(1, rounded_up(share * F64(1000 * count)))

  // Nothing is added if nothing is rotated, so those gaps are exact.
  extra = if is_upright(movement, track) {
    0
  } else {
    bulge(drawn, movement.roll_center, angle) + rounding_allowance
  }

  cutter = Cutter { movement, angle, extra }
  steps = List.filled_by(thousandths.ceil_div(1000), step => RollStep {
    whole: cutter.part(step, whole_step).poses,
    parts: portions_to(thousandths - 1000 * step).map(portion => cutter.part(step, portion)),
  })

  last = steps.size - 1
  Poses {
    first: cutter.poses_at(0, 0),
    last: cutter.poses_at(last, thousandths - 1000 * last),
    steps,
  }
}

// One portion for each digit that isn't 0, from the tenths down.
fn portions_to(thousandths: Int) -> List<Portion> {
  if thousandths >= 1000 { return [whole_step] }
  var portions = List<Portion>(), from = 0
  for smaller_units, unit in reverse portion_units {
    digit = (thousandths - from) / unit
    to = from + digit * unit
    if digit > 0 {
      portions.push(Portion { from, to, rank: smaller_units * ranks_per_unit + digit })
    }

    from = to
  }

  portions
}

// Each step turns by `angle`, and every pose is widened by `extra`.
data Cutter { movement: Movement, angle: F64, extra: Int }

fn Cutter.part(self, step: Int, portion: Portion) -> RollPart {
  // If all the speeds have the same roll, they have the same parts too.
  rank = if @movement.roll.grows_with_speed { portion.rank } else { 0 }
  margin = rank * pose_margin_per_rank
  RollPart {
    poses: @poses_at(step, portion.from, margin) + @poses_at(step, portion.to, margin),
    overhang_margin: rank * overhang_margin_per_rank,
  }
}

// These are widened by a further `margin` micrometers.
fn Cutter.poses_at(self, step: Int, thousandths: Int, margin: Int = 0) -> List<Pose> {
  start = @movement.roll.start + @angle * F64(step)
  roll = Turn.by(start).toward(Turn.by(start + @angle), F64(thousandths) / 1000.0)
  shift = @movement.lateral + @extra + margin
  lift = @movement.vertical + @extra + margin
  [(-1, -1), (-1, 1), (1, -1), (1, 1)].map(((right, up)) => Pose {
    roll,
    roll_center: @movement.roll_center,
    shift: right * shift,
    lift: up * lift,
  })
}

fn rounded_up(steps: F64) -> Int { steps.ceil().to_int() else panic("a roll is finite") }

fn is_upright(movement: Movement, track: Track) -> Bool {
  movement.roll.is_still() and movement.roll.start == 0.0 and track.tilt.cant_mm == 0
}

// The most that a corner's arc stands out from its chord, in one step of the roll.
fn bulge(drawn: [Point], roll_center: Int, step: F64) -> Int {
  center = Point { x: 0, y: roll_center }
  radius = drawn.map(point => point.distance_to(center)).max() else panic("an outline has corners")
  to_coordinate((F64(radius) * (1.0 - (step / 2.0).cos())).ceil())
}

// Where a drawn point goes, measured level and plumb from the car's center line.
fn Pose.place(self, drawn: Point, tilt: Turn) -> Point {
  (rolled_x, rolled_y) = @roll.apply(F64(drawn.x), F64(drawn.y - @roll_center))
  (x, y) = tilt.apply(rolled_x + F64(@shift), rolled_y + F64(@roll_center + @lift))
  Point { x: to_coordinate(x), y: to_coordinate(y) }
}

fn Turn.by(radians: F64) -> Turn { Turn { sin: radians.sin(), cos: radians.cos() } }

fn Turn.apply(self, x: F64, y: F64) -> (F64, F64) { (x * @cos + y * @sin, y * @cos - x * @sin) }

fn Turn.reversed(self) -> Turn { Turn { sin: -@sin, cos: @cos } }

// This follows the chord between the two, as the shapes do.
fn Turn.toward(self, other: Turn, share: F64) -> Turn {
  Turn { sin: @sin + (other.sin - @sin) * share, cos: @cos + (other.cos - @cos) * share }
}
