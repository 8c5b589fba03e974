// Divides speeds into the bands that are checked, each of which has one row of the sway table.
import ./car { Sway, SwayTable }
import ./units { Speed }

// Every speed from `from_kmh` to `to_kmh`, including both.
pub data Band { from_kmh: Speed, to_kmh: Speed, sway: Sway }

pub spec fn reaches(rows: [Sway], speed: Int) -> Bool {
  any row in rows { row.speed_kmh >= speed }
}

// Whether this is the row of the table that applies at this speed.
pub spec fn applies_at(rows: [Sway], sway: Sway, speed: Int) -> Bool {
  rows.has(sway)
    and speed <= sway.speed_kmh
    and every row in rows { row.speed_kmh < speed or row.speed_kmh >= sway.speed_kmh }
}

// The speeds that share a row with this one, and aren't above it.
pub fn band_up_to(rows: SwayTable, speed: Speed) -> Band {
  require rows.any(row => row.speed_kmh >= speed)
  claim result.to_kmh == speed, applies_at(rows, result.sway, speed)

  index = rows.find_where(row => row.speed_kmh >= speed) else panic("the table reaches this speed")
  Band {
    from_kmh: if index == 0 { 0 } else { rows[index - 1].speed_kmh },
    to_kmh: speed,
    sway: rows[index],
  }
}

// The bands from a standstill up to this speed, slowest first.
pub fn bands_up_to(rows: SwayTable, speed: Speed) -> List<Band> {
  require rows.any(row => row.speed_kmh >= speed)

  var bands = List<Band>()
  for row in rows {
    bands.push(band_up_to(rows, min(row.speed_kmh, speed)))
    if row.speed_kmh >= speed { break }
  }

  bands
}
