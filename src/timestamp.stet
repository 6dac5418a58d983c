// The one way that a sighting's time is written: UTC to the millisecond, 2027-01-05T17:42:04.500Z.
import time

// Refuses every other spelling of a time, since it couldn't be printed back from its milliseconds.
pub fn parse(text: Str) -> Moment? {
  claim if result is some(moment) { print(moment) == text }
  claim if result is some(moment) { moment.micros() % 1000 == 0 }

  moment = Moment.from_ms((try time.parse(text)).ms())
  if print(moment) == text { moment } else { none }
}

pub fn print(moment: Moment) -> Text { time.format_ms(moment) }

// Every millisecond of the years 0 to 9999 can be written, and is read as that millisecond.
pub proof fn reads_every_millisecond(moment: Moment) {
  require time.min_millis <= moment.ms() <= time.max_millis, moment.micros() % 1000 == 0

  claim parse(print(moment)) == moment
}

test "a timestamp is read to the millisecond" {
  expect parse("1970-01-02T00:00:01.007Z") == Moment.from_ms(86_401_007)
  expect parse("1969-12-31T23:59:59.999Z") == Moment.from_ms(-1)
}

test "a timestamp prints back as the same text" {
  text = each("2028-02-29T23:59:59.999Z", "0000-01-01T00:00:00.000Z", "9999-12-31T23:59:59.990Z")
  expect parse(text).map(print) == text
}

test "other spellings, and times that don't exist, are refused" {
  text = each(
    "",
    "2027-01-05T17:42:04Z",
    "2027-01-05T17:42:04.5Z",
    "2027-01-05T17:42:04.5001Z",
    "2027-01-05t17:42:04.500z",
    "2027-01-05T17:42:04.500+00:00",
    "2027-02-29T17:42:04.500Z",
    "2016-12-31T23:59:60.000Z",
  )
  expect parse(text) is none
}
