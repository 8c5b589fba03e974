// Divides speeds into the bands that are checked, each of which has one row of the sway table.
import ./car { Sway, SwayTable }
import ./units { Speed }

// Every speed from `from_kmh` to `to_kmh`, including both.
pub data Band { from_kmh: Speed, to_kmh: Speed, sway: Sway }

// The index of the row that applies at this speed.
pub fn row_for(rows: SwayTable, speed: Speed) -> Size {
  require rows.any(row => row.speed_kmh >= speed)
  claim result < rows.size, speed <= rows[result].speed_kmh
  claim every index in 0..result { rows[index].speed_kmh < speed }

  rows.find_where(row => row.speed_kmh >= speed) else panic("the table reaches this speed")
}

// One row's speeds, as far as the limit.
pub fn band(rows: SwayTable, index: Size, limit: Speed) -> Band {
  Band {
    from_kmh: if index == 0 { 0 } else { rows[index - 1].speed_kmh },
    to_kmh: min(rows[index].speed_kmh, limit),
    sway: rows[index],
  }
}

// The bands from a standstill up to the limit, slowest first.
pub fn bands_up_to(rows: SwayTable, limit: Speed) -> List<Band> {
  require rows.any(row => row.speed_kmh >= limit)
  claim result.size == row_for(rows, limit) + 1
  claim every index, each in result { each == band(rows, index, limit) }

  // No speed is left out, and each has the sway of its own row.
  claim every speed in 0..=limit {
    row_for(rows, speed) < result.size
      and result[row_for(rows, speed)].from_kmh <= speed <= result[row_for(rows, speed)].to_kmh
      and result[row_for(rows, speed)].sway == rows[row_for(rows, speed)]
  }

  List.filled_by(row_for(rows, limit) + 1, index => band(rows, index, limit))
}
