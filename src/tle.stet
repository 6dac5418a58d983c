// Two-line element sets (TLEs), the form in which mean elements are published.
import math { tau }
import time
import ./choice { Choice, Quantity }
import ./elements { Classical, Elements, minutes_per_day, radians_per_minute }

const line_size = 69

pub type Tle {
  pub readonly epoch: Moment,
  pub readonly elements: Elements,
  name: Text?,
  pub readonly first_line: Text,
  pub readonly second_line: Text,
}
  claim @first_line.size == 69 and @second_line.size == 69
  claim every byte in @first_line.bytes + @second_line.bytes { byte is ' '..='~' }

  // The numbers that a set holds are those that its lines are read as.
  claim parse_elements(@first_line, @second_line) returns found and identical(found, @elements)
  claim parse_epoch(@first_line[18..32]) == @epoch

pub type Mistake =
  | not_one_set
  | bad_line(Int)
  | bad_checksum(Int)
  | different_satellites
  | bad_field(Text)

pub Mistake is Shown {
  fn text(self) -> Text {
    match self {
      :not_one_set => "expected one two-line element set, with or without a name above it"
      :bad_line(number) => "element line {number} must begin with {number} and have 69 characters"
      :bad_checksum(number) => "element line {number} has the wrong checksum"
      :different_satellites => "the two lines have different catalog numbers"
      :bad_field(name) => "the {name} isn't valid"
    }
  }
}

pub fn parse(text: Str) -> Tle {
  lines = text.lines().map(line => line.trim_end()).filter(line => not line.is_empty())
  if lines.size is not 2..=3 { fail Mistake.not_one_set }

  first_line = lines[lines.size - 2]
  second_line = lines[lines.size - 1]
  check_line(first_line, 1)
  check_line(second_line, 2)
  if first_line[2..7] != second_line[2..7] { fail Mistake.different_satellites }

  Tle {
    epoch: parse_epoch(first_line[18..32]) else fail Mistake.bad_field("epoch"),
    elements: parse_elements(first_line, second_line),
    name: if lines.size == 3 { lines[0] } else { none },
    first_line,
    second_line,
  }
}

fn check_line(line: Str, number: Int) {
  is_printable = line.bytes.all(byte => byte is ' '..='~')
  if line.size != line_size or not is_printable or not line.starts_with("{number} ") {
    fail Mistake.bad_line(number)
  }

  if with_checksum(line[..line_size - 1]) != line { fail Mistake.bad_checksum(number) }
}

// The checksum is the last digit of the sum of the digits, in which a minus sign counts as one.
fn with_checksum(line: Str) -> Text {
  sum = line.bytes.sum(byte => if byte == '-' { 1 } else { byte.to_digit(10) else 0 })
  "{line}{sum % 10}"
}

// Reads YYDDD.DDDDDDDD, a year from 1957 to 2056 and a day of that year.
fn parse_epoch(field: Str) -> Moment? {
  short_year = try field[..2].parse_digits(10)
  year = short_year + if short_year < 57 { 2000 } else { 1900 }
  day = try field[2..5].trim_start().parse_digits(10)
  fraction = try (try field[5..].strip_prefix(".")).parse_digits(10)
  date = try (try time.Date.of(year, 1, 1)).plus_days(day - 1)
  if date.year != year { return none }

  date.start_of_day() + 864us * fraction  // The last digit counts hundred-millionths of a day.
}

// Reads a number such as -11606-4, which means -0.11606e-4.
fn parse_drag(field: Str) -> F64? {
  require field.size == 8
  claim if field == " 00000-0" { result == 0.0 }

  if field[0] is not ' ' | '+' | '-' { return none }
  digits = try field[1..6].parse_digits(10)
  exponent = try field[6..].trim_start().to_int()
  F64.from_decimal(if field[0] == '-' { -digits } else { digits }, exponent - 5)
}

fn parse_elements(first_line: Str, line: Str) -> Elements {
  claim if succeeds and first_line.bytes[53..61] == " 00000-0".bytes { result.drag == 0.0 }

  drag = parse_drag(first_line[53..61]) else fail Mistake.bad_field("drag term")
  eccentricity = line[26..33].parse_digits(10) else fail Mistake.bad_field("eccentricity")
  revolutions = parse_decimal(line[52..63], 8) else fail Mistake.bad_field("mean motion")
  values = Classical {
    inclination: parse_angle(line[8..16], 180.0, "inclination"),
    node: parse_angle(line[17..25], 360.0, "ascending node"),
    eccentricity: F64.from_decimal(eccentricity, -7),
    perigee: parse_angle(line[34..42], 360.0, "argument of perigee"),
    mean_anomaly: parse_angle(line[43..51], 360.0, "mean anomaly"),
    mean_motion: radians_per_minute(revolutions),
  }

  Elements.of(values, drag) else fail Mistake.bad_field("mean motion")
}

fn parse_angle(field: Str, max_degrees: F64, name: Str) -> F64 {
  degrees = parse_decimal(field, 4) else fail Mistake.bad_field(name)
  if degrees > max_degrees { fail Mistake.bad_field(name) }
  degrees.to_radians()
}

// Reads a number that has no sign, and exactly this many digits after its point.
fn parse_decimal(field: Str, places: Int) -> F64? {
  (whole, some(fraction)) = field.trim_start().cut('.') else return none
  if fraction.size != places { return none }
  F64.from_decimal(try "{whole}{fraction}".parse_digits(10), -places)
}

// Returns the columns that hold this quantity.
pub fn Tle.written(self, quantity: Quantity) -> Str {
  match quantity {
    :inclination => @second_line[8..16]
    :node => @second_line[17..25]
    :eccentricity => @second_line[26..33]
    :perigee => @second_line[34..42]
    :anomaly => @second_line[43..51]
    :motion => @second_line[52..63]
    :drag => @first_line[53..61]
  }
}

// All is the same but the columns of the six elements, those of a fitted drag term, and the
// checksums.
pub spec fn Tle.differs_only_in_elements_or_drag(self, other: Tle, fitted: Choice) -> Bool {
  @name == other.name
    and (fitted.has(:drag) or @first_line == other.first_line)
    and @first_line.bytes[..53] == other.first_line.bytes[..53]
    and @first_line.bytes[61..68] == other.first_line.bytes[61..68]
    and @second_line.bytes[..8] == other.second_line.bytes[..8]
    and @second_line.bytes[63..68] == other.second_line.bytes[63..68]
}

// The quantity is written in the same way in both sets.
spec fn Tle.has_same_columns(self, other: Tle, quantity: Quantity) -> Bool {
  (line, other_line) = (@second_line.bytes, other.second_line.bytes)
  match quantity {
    :inclination => line[8..16] == other_line[8..16]
    :node => line[17..25] == other_line[17..25]
    :eccentricity => line[26..33] == other_line[26..33]
    :perigee => line[34..42] == other_line[34..42]
    :anomaly => line[43..51] == other_line[43..51]
    :motion => line[52..63] == other_line[52..63]
    :drag => @first_line == other.first_line
  }
}

spec fn Tle.value(self, quantity: Quantity) -> F64 {
  match quantity {
    :inclination => @elements.values.inclination
    :node => @elements.values.node
    :eccentricity => @elements.values.eccentricity
    :perigee => @elements.values.perigee
    :anomaly => @elements.values.mean_anomaly
    :motion => @elements.values.mean_motion
    :drag => @elements.drag
  }
}

proof fn same_columns_give_same_value(one: Tle, other: Tle) {
  claim every quantity: Quantity {
    if one.has_same_columns(other, quantity) {
      identical(one.value(quantity), other.value(quantity))
    }
  }
}

// Whatever isn't fitted is written in the same way in both sets, and is read as the same number.
pub spec fn Tle.keeps_what_is_held(self, other: Tle, fitted: Choice) -> Bool {
  every quantity: Quantity {
    fitted.has(quantity)
      or (@has_same_columns(other, quantity) and identical(@value(quantity), other.value(quantity)))
  }
}

pub spec fn Tle.has_zero_drag(self) -> Bool {
  @first_line.bytes[53..61] == " 00000-0".bytes and @elements.drag == 0.0
}

// Returns the set with the fitted quantities taken from these elements, and rounded to the digits
// that it has room for. The columns of the rest are copied. Returns none if one can't be written,
// as when the eccentricity would round up to one.
pub fn Tle.with_elements(self, elements: Elements, fitted: Choice) -> Tle? {
  claim if result is some(set) { set.differs_only_in_elements_or_drag(self, fitted) }
  claim if result is some(set) { set.keeps_what_is_held(self, fitted) }
  claim if result is some(set) and fitted.has(:drag) and elements.drag == 0.0 {
    set.has_zero_drag()
  }

  first_line = if fitted.has(:drag) {
    drag = try @columns_for(:drag, elements, fitted)
    with_checksum("{@first_line[..53]}{drag}{@first_line[61..68]}")
  } else {
    @first_line
  }

  second_line = try @second_line_for(elements, fitted)

  // Reading the lines back gives exactly the elements that another program would find in them.
  check_line(first_line, 1) catch _ { return none }
  check_line(second_line, 2) catch _ { return none }
  rounded = parse_elements(first_line, second_line) catch _ { return none }
  set = Tle { ..self, elements: rounded, first_line, second_line }
  proof same_columns_give_same_value(set, self)
  set
}

fn Tle.second_line_for(self, elements: Elements, fitted: Choice) -> Text? {
  spec given = @second_line.bytes
  claim if result is some(line) {
    line.size == 69
      and line.bytes[..8] == given[..8]
      and (fitted.has(:inclination) or line.bytes[8..16] == given[8..16])
      and (fitted.has(:node) or line.bytes[17..25] == given[17..25])
      and (fitted.has(:eccentricity) or line.bytes[26..33] == given[26..33])
      and (fitted.has(:perigee) or line.bytes[34..42] == given[34..42])
      and (fitted.has(:anomaly) or line.bytes[43..51] == given[43..51])
      and (fitted.has(:motion) or line.bytes[52..63] == given[52..63])
      and line.bytes[63..68] == given[63..68]
  }

  fields = [
    try @columns_for(:inclination, elements, fitted),
    try @columns_for(:node, elements, fitted),
    try @columns_for(:eccentricity, elements, fitted),
    try @columns_for(:perigee, elements, fitted),
    try @columns_for(:anomaly, elements, fitted),
    try @columns_for(:motion, elements, fitted),
  ]
  with_checksum("{@second_line[..8]}{fields.join(" ")}{@second_line[63..68]}")
}

fn Tle.columns_for(self, quantity: Quantity, elements: Elements, fitted: Choice) -> Text? {
  claim if result is some(text) {
    text.size == @written(quantity).size and (fitted.has(quantity) or text == @written(quantity))
  }

  if not fitted.has(quantity) { return @written(quantity) }

  text = try format(quantity, elements)
  if text.size == @written(quantity).size { text } else { none }
}

fn format(quantity: Quantity, elements: Elements) -> Text? {
  values = elements.values
  match quantity {
    :inclination => format_angle(values.inclination)
    :node => format_angle(values.node)
    :eccentricity => (try (values.eccentricity * 1e7).round().to_int(0, 9_999_999)).zero_pad(7)
    :perigee => format_angle(values.perigee)
    :anomaly => format_angle(values.mean_anomaly)
    :motion => revolutions_per_day(elements).to_fixed(8).pad_start(11)
    :drag => try format_drag(elements.drag)
  }
}

// Writes five digits, the first not zero, and an exponent of one digit. Returns none if the number
// is too large for that.
fn format_drag(drag: F64) -> Text? {
  claim if drag == 0.0 { result == " 00000-0" }

  for exponent in -10..=9 {
    invariant drag != 0.0 or exponent == -10

    digits =
      (drag.abs() * F64.from_decimal(1, 5 - exponent)).round().to_int(0, 99_999) else continue
    if exponent == -10 { return " 00000-0" }

    sign = if drag < 0.0 { "-" } else { " " }
    return "{sign}{digits}{if exponent < 0 { "-" } else { "+" }}{exponent.abs()}"
  }

  none
}

pub fn revolutions_per_day(elements: Elements) -> F64 {
  elements.values.mean_motion * minutes_per_day / tau
}

// Rounding comes first, so that an angle just short of a whole turn is written as zero.
fn format_angle(radians: F64) -> Text {
  ten_thousandths = (radians.to_degrees() * 1e4).round().floor_mod(360e4)
  (ten_thousandths.abs() / 1e4).to_fixed(4).pad_start(8)
}

pub fn Tle.lines(self) -> List<Text> {
  claim result.size is 2..=3 and result[result.size - 2..] == [@first_line, @second_line]

  if @name is some(name) { [name, @first_line, @second_line] } else { [@first_line, @second_line] }
}
