// The file of sightings. Each line is TIME AZIMUTH ELEVATION [ACCURACY], and # starts a comment.
import ./sky { Direction }
import ./timestamp

// One standard deviation on the sky, in degrees. Nothing finer than a micro-degree can be meant,
// and nothing on the sky is over half a turn away. The limits keep every weight finite and above
// zero.
pub type Accuracy = F64 where 1e-6 <= it <= 180.0, "must be from 0.000001 to 180 degrees"

pub data Sighting { line_number: Int, moment: Moment, seen: Direction<F64>, accuracy: Accuracy }

// The latest sighting goes by time, and in a tie, by its place in the file.
pub spec fn is_later(sightings: [Sighting], one: Int, other: Int) -> Bool {
  0 <= one < sightings.size
    and 0 <= other < sightings.size
    and (sightings[one].moment > sightings[other].moment
      or (sightings[one].moment == sightings[other].moment and one > other))
}

pub spec fn are_latest_two(sightings: [Sighting], last: Int, before: Int) -> Bool {
  is_later(sightings, last, before) and every other in 0..sightings.size {
    other == last or other == before or is_later(sightings, before, other)
  }
}

// Returns the indexes of the latest sighting and of the one before it.
pub fn latest_two(sightings: [Sighting]) -> (Int, Int)? {
  claim (result is none) == (sightings.size < 2)
  claim if result is some((last, before)) { are_latest_two(sightings, last, before) }

  if sightings.size < 2 { return none }

  var last = 1, before = 0
  if sightings[1].moment < sightings[0].moment { swap(edit last, edit before) }
  for index in 2..sightings.size {
    if sightings[index].moment >= sightings[last].moment {
      before = last
      last = index
    } else if sightings[index].moment >= sightings[before].moment {
      before = index
    }
  }

  (last, before)
}

pub table Mistake | message: Str {
  fields          | "expected a time, an azimuth, an elevation and an optional accuracy"
  time            | "the time must exist, and be written like 2027-01-05T17:42:04.500Z"
  azimuth         | "the azimuth must be from 0 to 360 degrees"
  elevation       | "the elevation must be from -90 to 90 degrees"
  accuracy        | "the accuracy must be from 0.000001 to 180 degrees"
}

pub data BadLine { line_number: Int, mistake: Mistake }

pub BadLine is Shown {
  fn text(self) -> Text { "line {@line_number}: {@mistake.message}" }
}

fn fields_of(line: Str) -> List<Str> { line.cut('#').0.words().list() }

// The sighting's time prints back as the first field of the line that it names.
spec fn prints_back(sighting: Sighting, lines: [Str]) -> Bool {
  1 <= sighting.line_number <= lines.size
    and fields_of(lines[sighting.line_number - 1]).first() is some(written)
    and timestamp.print(sighting.moment) == written
}

pub fn parse(text: Str, default_accuracy: Accuracy) -> List<Sighting> {
  claim if succeeds {
    every sighting in result { prints_back(sighting, text.lines()) }
  }

  // No line is dropped or read twice.
  claim if succeeds {
    result.size == text.lines().count(line => not fields_of(line).is_empty())
      and every index in 1..result.size {
        result[index - 1].line_number < result[index].line_number
      }
  }

  var sightings = List<Sighting>()
  for index, line in text.lines() {
    line_number = index + 1
    fields = fields_of(line)
    if fields.is_empty() { continue }

    sighting = parse_fields(fields, line_number, default_accuracy) catch mistake {
      fail BadLine { line_number, mistake }
    }

    sightings.push(sighting)
  }

  sightings
}

fn parse_fields(fields: [Str], line_number: Int, default_accuracy: Accuracy) -> Sighting {
  claim if succeeds { timestamp.print(result.moment) == fields[0] }
  claim if succeeds { result.line_number == line_number }

  if fields.size is not 3..=4 { fail Mistake.fields }
  moment = timestamp.parse(fields[0]) else fail Mistake.time
  azimuth = parse_within(fields[1], 0.0, 360.0) else fail Mistake.azimuth
  elevation = parse_within(fields[2], -90.0, 90.0) else fail Mistake.elevation
  accuracy = if fields.size == 3 {
    default_accuracy
  } else {
    parse_accuracy(fields[3]) else fail Mistake.accuracy
  }

  Sighting { line_number, moment, seen: Direction { azimuth, elevation }, accuracy }
}

fn parse_within(field: Str, low: F64, high: F64) -> F64? {
  number = try field.to_float()
  if low <= number <= high { number } else { none }
}

fn parse_accuracy(field: Str) -> Accuracy? { Accuracy.of(try field.to_float()) }
