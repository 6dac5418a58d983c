import ./samples { delta_debris, vanguard }

// Returns Vanguard's set with some of its text replaced, and with the checksums mended.
fn edited(from: Str, to: Str) -> Text {
  vanguard.replace(from, to).lines().map(line => with_checksum(line[..68])).join("\n")
}

fn with_values(values: Classical<F64>) -> Tle? {
  set = parse(vanguard)
  set.with_elements(try Elements.of(values, set.elements.drag), choice.six_elements)
}

test "every field is read" {
  set = parse(vanguard)
  values = set.elements.values
  expect time.format(set.epoch) == "2000-06-27T18:50:19.733568Z"
  expect set.elements.drag == 0.28098e-4
  expect values.inclination == 34.2682.to_radians()
  expect values.node == 348.7242.to_radians()
  expect values.eccentricity == 0.1859667
  expect values.perigee == 331.7664.to_radians()
  expect values.mean_anomaly == 19.3264.to_radians()
  expect revolutions_per_day(set.elements).is_near(10.82419157, 1e-12)
}

test "a drag term can be negative, and an epoch can be in the last century" {
  expect parse(edited(" 28098-4", "-11606+1")).elements.drag == -1.1606
  expect time.date(parse(edited("00179.", "57365.")).epoch) == time.Date.of(1957, 12, 31)
}

test "an epoch can be as late as 2056" {
  expect time.date(parse(edited("00179.", "56366.")).epoch) == time.Date.of(2056, 12, 31)
}

test "a name is kept, and blank lines and CR LF are ignored" {
  set = parse("\nVANGUARD 1  \r\n{vanguard.replace("\n", "\r\n")}\r\n\r\n")
  expect set.lines().join("\n") == "VANGUARD 1\n{vanguard}"
}

test "a damaged set is refused" {
  expect parse(each("", "{vanguard}\n{vanguard}")) fails :not_one_set
  expect parse(vanguard.replace("58002B ", "58002B")) fails :bad_line(1)
  expect parse(vanguard.replace("58002B ", "58002é")) fails :bad_line(1)
  expect parse(vanguard.replace("34.2682", "34.2683")) fails :bad_checksum(2)
  expect parse(edited("2 00005", "2 00006")) fails :different_satellites
  expect parse(edited("00179.", each("00000.", "01366."))) fails :bad_field("epoch")
  expect parse(edited(" 28098-4", "x28098-4")) fails :bad_field("drag term")
  expect parse(edited(" 34.2682", each("180.0001", "-34.2682"))) fails :bad_field("inclination")
  expect parse(edited("348.7242", each("360.0001", " 348.724"))) fails :bad_field("ascending node")
  expect parse(edited("331.7664", "360.0001")) fails :bad_field("argument of perigee")
  expect parse(edited(" 19.3264", "360.0001")) fails :bad_field("mean anomaly")
  expect parse(edited("1859667", "-859667")) fails :bad_field("eccentricity")
  expect parse(edited("10.82419157", " 0.00000000")) fails :bad_field("mean motion")
}

test "each kind of damage has its own message" {
  expect Mistake.bad_line(2).text() == "element line 2 must begin with 2 and have 69 characters"
  expect Mistake.bad_checksum(1).text() == "element line 1 has the wrong checksum"
  expect Mistake.different_satellites.text() == "the two lines have different catalog numbers"
  expect Mistake.bad_field("epoch").text() == "the epoch isn't valid"
}

test "a set with any one character changed is refused, or else kept as it is" {
  at = each(0..vanguard.size)
  lines = "{vanguard[..at]}{each(" ", "-", ".", "9")}{vanguard[at + 1..]}".lines()
  text = lines.map(line => with_checksum(line.first_bytes(68))).join("\n")
  set = parse(text) catch _ { return }
  expect set.lines().join("\n") == text
}

test "a set's own elements are written as they were read" {
  text = each(vanguard, delta_debris)
  set = parse(text)
  expect set.with_elements(set.elements, choice.six_elements)?.lines()
    == text.lines().map(line => copy line)
}

test "angles are written from 0 up to 360 degrees" {
  values = parse(vanguard).elements.values
  set = with_values(Classical { ..values, node: -1e-9, perigee: -tau / 4, mean_anomaly: 2.5 * tau })
  expect set?.second_line == "2 00005  34.2682   0.0000 1859667 270.0000 180.0000 10.82419157413660"
}

test "elements that would round to something other than an ellipse aren't written" {
  values = parse(vanguard).elements.values
  expect with_values(Classical { ..values, eccentricity: 0.99999996 }) is none
  expect with_values(Classical { ..values, mean_motion: each(1e-12, 1.0) }) is none
}

// Each is a count of the last digit that its columns have room for.
type Inclination = Int where 0 <= it <= 1_800_000
type Angle = Int where 0 <= it < 3_600_000
type Shape = Int where 0 <= it <= 9_999_999
type Motion = Int where 1 <= it <= 9_999_999_999

fn with_point(digits: Int, places: Int) -> Text {
  "{digits / 10.pow(places)}.{(digits % 10.pow(places)).zero_pad(places)}"
}

test "each element is rounded to the nearest digit, in its own columns, and read from there" (
  inclination: Inclination,
  angles: [Angle; 3],
  shape: Shape,
  motion: Motion,
) {
  off = each(-0.49, 0.0, 0.49)
  set = with_values(Classical {
    inclination: ((F64(inclination) + off) / 1e4).to_radians(),
    node: ((F64(angles[0]) + off) / 1e4).to_radians(),
    eccentricity: (F64(shape) + off).abs() / 1e7,
    perigee: ((F64(angles[1]) + off) / 1e4).to_radians(),
    mean_anomaly: ((F64(angles[2]) + off) / 1e4).to_radians(),
    mean_motion: (F64(motion) + off) / 1e8 * tau / 1440.0,
  }) else panic("it wasn't written")

  line = set.lines()[1]
  values = set.elements.values
  for (from, digits, radians) in [
    (8, Int(inclination), values.inclination),
    (17, Int(angles[0]), values.node),
    (34, Int(angles[1]), values.perigee),
    (43, Int(angles[2]), values.mean_anomaly),
  ] {
    expect line[from..from + 9] == "{with_point(digits, 4)} ".pad_start(9)
    expect radians.to_degrees().is_near(F64(digits) / 1e4, 1e-10)
  }

  expect line[26..34] == "{shape.zero_pad(7)} " and values.eccentricity == F64(shape) / 1e7
  expect line[52..63] == with_point(motion, 8).pad_start(11)
  expect (values.mean_motion * 1440.0 / tau).is_near(F64(motion) / 1e8, 1e-12)
}

fn with_drag(drag: F64) -> Tle? {
  set = parse(vanguard)
  set.with_elements(try Elements.of(set.elements.values, drag), try Choice.read("drag"))
}

test "a drag term is rounded to five digits, and only it and the checksum change" {
  (drag, columns) = each(
    (8.4e-5, " 84000-4"),
    (-1.160551e-4, "-11606-3"),
    (1.160549e-4, " 11605-3"),
    (9.99994e-5, " 99999-4"),
    (9.99996e-5, " 10000-3"),
    (0.0999996, " 10000+0"),
    (-0.5, "-50000+0"),
    (1.0, " 10000+1"),
    (9.99994e8, " 99999+9"),
    (-9.99996e-11, "-10000-9"),
    (9.99994e-11, " 00000-0"),
    (-1e-300, " 00000-0"),
    (0.0, " 00000-0"),
  )

  set = with_drag(drag) else panic("it wasn't written")
  expect set.lines().join("\n") == edited(" 28098-4", columns)
  expect set.elements.drag == parse_drag(columns)
}

test "a drag term that's too large isn't written" {
  expect with_drag(each(9.99996e8, -1e9, 1e300, F64.infinity(), F64.nan())) is none
}

type DragDigits = Int where 10_000 <= it <= 99_999
type DragExponent = Int where -9 <= it <= 9

test "a drag term reads back as the nearest that its columns hold" (
  digits: DragDigits,
  exponent: DragExponent,
) {
  sign = each(1, -1)
  off = each(if digits == 10_000 { -4 } else { -49 }, 0, 49)
  set = with_drag(F64.from_decimal(sign * (100 * digits + off), exponent - 7))
  expect set?.elements.drag == F64.from_decimal(sign * digits, exponent - 5)
}

test "what isn't fitted is copied as it was written" {
  odd = parse(
    """
      1 99001U 85999B   27001.50000000  .00000000  00000-0 +08400 3 0  9997
      2 99001 051.6400 360.0000 0005000 000.0000 020.0000 02.50000000 12345
      """.lines()
      .map(line => with_checksum(line[..68]))
      .join("\n")
  )
  other = parse(vanguard)
  quantity = each(Quantity.all)
  fitted = Choice.read(quantity.name) else panic("no such name")
  set = odd.with_elements(other.elements, fitted) else panic("it wasn't written")

  expect set.written(quantity) == other.written(quantity)
  for held in Quantity.all.filter(it => it != quantity) {
    expect set.written(held) == odd.written(held)
  }
}
