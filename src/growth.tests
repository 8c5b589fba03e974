import ./model { Design, Growth, Percent, track_of }
import ./plan { Step }
import ./redraw { Change, redraw }
import ./samples {
  coach, curved_track, holds_edges, lengthening, section_of, sideways, straight_track, widening,
}
import ./track { Side }

fn grown(car: Car, step: Step, amount_mm: Int) -> Car? {
  redraw(car, [Change { step, amount_mm }]) catch _ { return none }
}

test "the area holds every shape of every stage between, to the micrometer" (
  design: Design,
  growth: Growth,
  line: (Side, Percent, Percent),
  facing: Facing,
  reach: Percent,
  share: Percent,
  slower_by: Percent,
) {
  car = design.car()
  step = growth.step(car)
  track = track_of(line.0, line.1, line.2)
  row = speeds.band(car.sway, share % 3, 120)
  band = Band { ..row, to_kmh: row.to_kmh - (row.to_kmh - row.from_kmh) * slower_by / 101 }
  most = 2 + reach * reach / 4
  large = grown(car, step, most) else return
  cover = sweep_growth(car, large, track, band, facing) else return
  for amount in [0, 1, most * share / 100, most / 2, most - 1, most] {
    stage = grown(car, step, amount) else continue
    for shape in Envelope.of(stage, track, band, facing).shapes { expect holds_edges(cover, shape) }
  }
}

// Its cross section is askew, and has hardly any range of overhang to hide a bow in.
test "the area holds a long, sloping edge on the very nose" {
  var car = Car { ..coach(), doors: [] }
  car.sections.push(section_of("vane", 0, 1, [(-1500, 1000), (1500, 3000), (-1500, 3000)]))
  step = widening([each("a", "b")], 10_000)
  track = curved_track(each(Side.all), 20, 0)
  band = Band { from_kmh: 0, to_kmh: 0, sway: sideways(0, 0) }
  large = grown(car, step, 1000) else panic("it can grow")
  cover = sweep_growth(car, large, track, band, :as_drawn) else panic("the curve is wide enough")
  stage = grown(car, step, each(0, 500)) else panic("it can grow")
  expect Envelope.of(stage, track, band, :as_drawn).shapes.all(shape => holds_edges(cover, shape))
}

fn bounds_of(shapes: [Polygon]) -> Bounds {
  Polygon(shapes.flat_map(shape => shape.corners)).bounds
}

test "the area is no larger on a side where nothing moves" {
  car = Car { ..coach(), doors: [] }
  band = Band { from_kmh: 0, to_kmh: 100, sway: sideways(100, 20) }
  (step, track) = each(
    (widening(["left eaves"], 500), straight_track()),
    (lengthening([1000, 19_000], 500), curved_track(:right, 160, 0)),
    (lengthening([1000, 19_000], 500), curved_track(:right, 160, 90)),
  )
  large = grown(car, step, 500) else panic("it can grow")
  cover = sweep_growth(car, large, track, band, :as_drawn) else panic("the curve is wide enough")
  drawn = bounds_of(Envelope.of(car, track, band, :as_drawn).shapes)
  left = bounds_of(Envelope.of(large, track, band, :as_drawn).shapes).left
  expect left < drawn.left
  expect bounds_of(cover) == Bounds { ..drawn, left }
}

test "there's no area for a car that reaches toward the center of its curve" {
  car = Car { ..coach(), doors: [] }
  large = grown(car, widening(["right sill"], 10_000), 9000) else panic("it can grow")
  band = Band { from_kmh: 0, to_kmh: 0, sway: sideways(0, 0) }
  expect sweep_growth(car, large, curved_track(:right, 15, 0), band, :as_drawn) is none
}
