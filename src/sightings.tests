const noon = "1970-01-01T12:00:00.250Z"

test "sightings are read, with comments, blank lines and an optional accuracy" {
  moment = Moment.from_ms(43_200_250)
  expect parse("# by eye\r\n\r\n{noon} 359.5 -0.25\r\n {noon}\t0 90 0.01 # by camera", 0.1) == [
    Sighting {
      line_number: 3,
      moment,
      seen: Direction { azimuth: 359.5, elevation: -0.25 },
      accuracy: 0.1,
    },
    Sighting {
      line_number: 4,
      moment,
      seen: Direction { azimuth: 0.0, elevation: 90.0 },
      accuracy: 0.01,
    },
  ]
}

test "the ends of each range are accepted" {
  (azimuth, elevation, accuracy) = (each(0.0, 360.0), each(-90.0, 90.0), each(1e-6, 180.0))
  [sighting] = parse("{noon} {azimuth} {elevation} {accuracy}", 0.1) else panic("expected one")
  expect sighting.seen == Direction { azimuth, elevation } and sighting.accuracy == accuracy
}

fn expect_mistake(line: Str, mistake: Mistake) {
  expect parse("{noon} 1 2\n{line}", 0.1) fails BadLine { line_number: 2, mistake: found }
    and found == mistake
}

test "a mistake is reported with its line" {
  expect_mistake(each("{noon} 1", "{noon} 1 2 3 4"), :fields)
  expect_mistake("1970-01-01T12:00:00Z 1 2", :time)
  expect_mistake("{noon} {each("-0.001", "360.001", "NaN", "north")} 2", :azimuth)
  expect_mistake("{noon} 1 {each("-90.001", "90.001", "1e999")}", :elevation)
  expect_mistake("{noon} 1 2 {each("0", "-1", "1e-300", "181")}", :accuracy)
}
