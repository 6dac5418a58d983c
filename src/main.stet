// refit ELEMENTS SIGHTINGS --latitude DEGREES --longitude DEGREES
import cli
import io
import system
import time
import ./choice { Choice }
import ./passes { Search }
import ./refit
import ./report
import ./sightings { Accuracy }
import ./sky { Site }
import ./tle

// Refits a satellite's elements to timed sightings.
data Options {
  elements: cli.File,        // a two-line element set to start from
  sightings: cli.File,       // lines of TIME AZIMUTH ELEVATION [ACCURACY]
  latitude: Latitude,        // of the site, north of the equator
  longitude: Longitude,      // of the site, east of Greenwich
  height: Height = 0.0,      // of the site, above the WGS 84 ellipsoid
  accuracy: Accuracy = 0.1,  // of a sighting that doesn't give its own
  // any of inclination,node,eccentricity,perigee,anomaly,motion,drag, or elements for the first six
  fit: Choice = choice.six_elements,
  no_negative_drag: Bool,  // use zero where the best drag term would be negative
  from: Moment?,  // when to start looking for passes, such as 2027-01-07T18:00:00Z (now by default)
  days: Days = 3,  // how long to look for
  min_elevation: Elevation = 10.0,  // below which the satellite doesn't count as visible
}

Options is cli.Cli {
  elements as "ELEMENTS",
  sightings as "SIGHTINGS",
  latitude as "--latitude DEGREES",
  longitude as "--longitude DEGREES",
  height as "--height METERS",
  accuracy as "--accuracy DEGREES",
  fit as "--fit LIST"

  min_elevation as "--min-elevation DEGREES"
}

type Latitude = F64 where -90.0 <= it <= 90.0, "must be from -90 to 90"
type Longitude = F64 where -180.0 <= it <= 360.0, "must be from -180 to 360"

// From below the lowest ground up to the edge of space, in meters.
type Height = F64 where -1000.0 <= it <= 100_000.0, "must be from -1000 to 100000"
type Elevation = F64 where 0.0 <= it <= 90.0, "must be from 0 to 90"
type Days = Int where it >= 0, "can't be negative"

// The ways that a run can fail. Each one holds the message for the user.
type Failure = bad_input(Text) | read_failed(Text) | write_failed(Text)

// Some editors begin a file with a byte-order mark.
fn read_text(path: Path) -> Text {
  text = io.read_text(path) catch e { fail Failure.read_failed("{e}") }
  text.trim_prefix("\u{feff}")
}

fn run(options: Options, search: Search) {
  elements_text = read_text(options.elements.path())
  sightings_text = read_text(options.sightings.path())
  start = tle.parse(elements_text) catch e {
    fail Failure.bad_input("{options.elements.text()}: {e}")
  }

  seen = sightings.parse(sightings_text, options.accuracy) catch e {
    fail Failure.bad_input("{options.sightings.text()}: {e}")
  }

  site = Site(options.latitude, options.longitude, options.height)
  outcome = refit.run(start, site, seen, options.fit, options.no_negative_drag) catch e {
    fail Failure.bad_input("{options.sightings.text()}: {e}")
  }

  forecast = passes.predict(outcome.refitted, site, search)
  output = "{report.of_refit(outcome)}\n{report.of_forecast(search, forecast)}"

  // Buffered output would end the program with another exit code if the reader had gone.
  io.write_stdout(output) catch e {
    fail Failure.write_failed("the output is incomplete: {e.text()}")
  }
}

// Prints the message on standard error, with any control characters escaped, and returns the code.
fn report_error(exit_code: u8, message: Str) -> u8 {
  io.report(exit_code, "refit: {system.unquoted_line(message)}")
}

fn main() -> u8 {
  options = cli.read<Options>("refit") catch e { return cli.report(e) }
  from = options.from else Clock.now()
  if not (time.min_millis <= from.ms() <= time.max_millis) {
    return cli.report(cli.invalid("refit", "--from must be in the years 0 to 9999"))
  }

  until = from + 24h * options.days
  if until.ms() > time.max_millis {
    return cli.report(cli.invalid("refit", "--days reaches past the year 9999"))
  }

  search = Search { from, until, min_elevation: options.min_elevation }
  run(options, search) catch failure {
    return match failure {
      :bad_input(message) => report_error(1, message)
      :read_failed(message) => report_error(2, message)
      :write_failed(message) => report_error(3, message)
    }
  }

  0
}
