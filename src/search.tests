import ./model { Alignment, Design, Growth, Percent }
import ./route { Neighbor, Structure }
import ./samples { beside_wall, box, rectangle, sides, strict_route }
import ./track { Side }

// The slow model of a search: the ordinary check of the whole route, at one amount after another.
fn Search.counted(self) -> Int? {
  is_growing = @trial(0) is :passed
  for count in 1..=@step.up_to_mm {
    amount = if is_growing { count } else { -count }
    match @trial(amount) {
      :passed => if not is_growing { return amount }
      :failed(_) => if is_growing { return amount }
      :refused(_) => return amount
    }
  }

  none
}

fn Search.found(self) -> Int? {
  if @trial(0) is :passed { @end_of_growth() } else { @end_of_trim() }
}

test "a search ends where a plain count does" (
  design: Design,
  may_turn: Bool,
  growth: Growth,
  lines: (Alignment, Alignment),
  side: Side,
  height: Percent,
  room: (Percent, Percent),
) {
  set_time_limit(120s)
  car = Car { ..design.car(), may_turn }
  (x, y) = (side.sign * 2600, 40 * height)
  post = Structure { name: "post", outline: rectangle(x, y, x + 10, y + 10) }
  neighbor = Neighbor { name: "up", center: (-2 * x, 0), speed_kmh: 30, tilt: none }
  var route = strict_route([
    Location { ..lines.0.location(), speed_kmh: 40, structures: [post] },
    Location { ..lines.1.location(), speed_kmh: 40, neighbors: [neighbor] },
  ])

  // The limits are set to leave a few millimeters to spare, or a few too little.
  gaps = assess(car, route).locations.map(finding => finding.verdict.gaps[0].gap_mm)
  route.limits.structure_mm = max(1, gaps[0] - (room.0 % 20 - 3))
  route.limits.passing_mm = max(1, gaps[1] - (room.1 % 40 - 5))
  search = Search { car, route, earlier: [], step: Step { ..growth.step(car), up_to_mm: 24 } }
  expect search.found() == search.counted()
}

test "growth ends at the location with the least room, and a trim at the last to clear" {
  var walls = List.filled_by(12, index => 1700 + 40 * index)
  walls[each(0, 5, 11)] = each(1637, 1363)
  walls[3] = each(1638, 1364)
  route = strict_route(walls.map(beside_wall))
  search = Search { car: box(), route, earlier: [], step: sides(10_000) }
  room = (walls.min() else panic("there are walls")) - 1500
  expect search.found() == if room < 0 { room } else { room + 1 }
}
