fn residual(seen: (F64, F64), predicted: (F64, F64)) -> Residual<F64> {
  Residual.between(
    Direction { azimuth: seen.0, elevation: seen.1 },
    Direction { azimuth: predicted.0, elevation: predicted.1 },
  ) else panic("there's no residual")
}

test "an error across north is small, and covers half as much sky at 60 degrees" {
  found = residual(seen: (0.1, 60.0), predicted: (359.8996, 60.25))
  expect found.azimuth_millidegrees == 200 and found.elevation_millidegrees == -250
  expect (found.offset - vec2(0.1002, -0.25)).length() < 1e-9
}

test "an error that rounds to half a turn is negative" {
  expect residual(seen: (190.0, 0.0), predicted: (10.0004, 0.0)).azimuth_millidegrees == -180_000
}

type Millidegrees = Int where 0 <= it <= 360_000

test "the azimuth error leads from the prediction to the sighting, by the shorter way" (
  seen: Millidegrees,
  predicted: Millidegrees,
) {
  error = residual((F64(seen) / 1000.0, 0.0), (F64(predicted) / 1000.0, 0.0)).azimuth_millidegrees
  expect (predicted + error - seen) % 360_000 == 0
  expect -180_000 <= error < 180_000
}
