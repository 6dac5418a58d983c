import ./samples { delta_debris, vanguard }

// Returns Vanguard's set with some of its text replaced, and with the checksums mended.
fn edited(from: Str, to: Str) -> Text {
  vanguard.replace(from, to).lines().map(line => with_checksum(line[..68])).join("\n")
}

fn with_values(values: Classical<F64>) -> Tle? {
  parse(vanguard).with_elements(try Elements.of(values))
}

test "every field is read" {
  set = parse(vanguard)
  values = set.elements.values
  expect time.format(set.epoch) == "2000-06-27T18:50:19.733568Z"
  expect set.drag == 0.28098e-4
  expect values.inclination == 34.2682.to_radians()
  expect values.node == 348.7242.to_radians()
  expect values.eccentricity == 0.1859667
  expect values.perigee == 331.7664.to_radians()
  expect values.mean_anomaly == 19.3264.to_radians()
  expect revolutions_per_day(set.elements).is_near(10.82419157, 1e-12)
}

test "a drag term can be negative, and an epoch can be in the last century" {
  expect parse(edited(" 28098-4", "-11606+1")).drag == -1.1606
  expect time.date(parse(edited("00179.", "57365.")).epoch) == time.Date.of(1957, 12, 31)
}

test "a name is kept, and blank lines and CR LF are ignored" {
  set = parse("\nVANGUARD 1  \r\n{vanguard.replace("\n", "\r\n")}\r\n\r\n")
  expect set.lines().join("\n") == "VANGUARD 1\n{vanguard}"
}

test "a damaged set is refused" {
  expect parse(each("", "{vanguard}\n{vanguard}")) fails :not_one_set
  expect parse(vanguard.replace("58002B ", "58002B")) fails :bad_line(1)
  expect parse(vanguard.replace("58002B ", "58002é")) fails :bad_line(1)
  expect parse(vanguard.replace("34.2682", "34.2683")) fails :bad_checksum(2)
  expect parse(edited("2 00005", "2 00006")) fails :different_satellites
  expect parse(edited("00179.", each("00000.", "01366."))) fails :bad_field("epoch")
  expect parse(edited(" 28098-4", "x28098-4")) fails :bad_field("drag term")
  expect parse(edited(" 34.2682", each("180.0001", "-34.2682"))) fails :bad_field("inclination")
  expect parse(edited("1859667", "-859667")) fails :bad_field("eccentricity")
  expect parse(edited("10.82419157", " 0.00000000")) fails :bad_field("mean motion")
}

test "a set with any one character changed is refused, or else kept as it is" {
  at = each(0..vanguard.size)
  lines = "{vanguard[..at]}{each(" ", "-", ".", "9")}{vanguard[at + 1..]}".lines()
  text = lines.map(line => with_checksum(line.first_bytes(68))).join("\n")
  set = parse(text) catch _ { return }
  expect set.lines().join("\n") == text
}

test "a set's own elements are written as they were read" {
  text = each(vanguard, delta_debris)
  set = parse(text)
  expect set.with_elements(set.elements)?.lines() == text.lines().map(line => copy line)
}

test "angles are written from 0 up to 360 degrees" {
  values = parse(vanguard).elements.values
  set = with_values(Classical { ..values, node: -1e-9, perigee: -tau / 4, mean_anomaly: 2.5 * tau })
  expect set?.second_line == "2 00005  34.2682   0.0000 1859667 270.0000 180.0000 10.82419157413660"
}

test "elements that would round to something other than an ellipse aren't written" {
  values = parse(vanguard).elements.values
  expect with_values(Classical { ..values, eccentricity: 0.99999996 }) is none
  expect with_values(Classical { ..values, mean_motion: each(1e-12, 1.0) }) is none
}
