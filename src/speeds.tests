import ./samples { sideways }

fn summary(speed: Speed) -> List<(Int, Int, Int)> {
  rows: SwayTable = [sideways(0, 5), sideways(60, 40), sideways(120, 30)]
  bands_up_to(rows, speed).map(band => (band.from_kmh, band.to_kmh, band.sway.lateral_mm))
}

test "a speed between two rows takes the faster row's sway" {
  expect summary(0) == [(0, 0, 5)]
  expect summary(1) == [(0, 0, 5), (0, 1, 40)]
  expect summary(60) == [(0, 0, 5), (0, 60, 40)]
  expect summary(61) == [(0, 0, 5), (0, 60, 40), (60, 61, 30)]
  expect summary(120) == [(0, 0, 5), (0, 60, 40), (60, 120, 30)]
}
