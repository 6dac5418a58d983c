// The text that the command prints.
import printf
import time
import unicode { Align }
import ./choice { Quantity }
import ./passes { Forecast, Point, Search }
import ./refit { Refit }
import ./residuals { Residual }
import ./sightings { Sighting, are_latest_two }
import ./sky { Direction }
import ./tilt
import ./timestamp
import ./timing
import ./tle { Tle }

pub fn of_refit(refit: Refit) -> Text {
  claim result.starts_with(new_elements(refit.refitted))

  sections = [
    new_elements(refit.refitted),
    comparison(refit),
    reliability(refit),
    residual_table(refit),
    outlier_summary(refit),
  ]
  sections.join("\n")
}

fn new_elements(set: Tle) -> Text {
  // Making the text safe to show never changes the two lines.
  claim result.ends_with("\n{set.first_line}\n{set.second_line}\n")

  lines = set.lines().map(line => printf.replace_control_chars(line))
  "New elements\n{lines.join("\n")}\n"
}

fn comparison(refit: Refit) -> Text {
  (start, new) = (refit.start, refit.refitted)
  var rows: List<List<Text>> = [["", "start", "new"]]
  for quantity in Quantity.all {
    if quantity is :drag and not refit.kept.model.fitted.has(:drag) { continue }
    rows.push([label(quantity), shown(start, quantity), shown(new, quantity)])
  }

  rows.push(["total weighted residual", shown_total(refit, start), shown_total(refit, new)])
  unicode.format_table(rows, [:left, :right, :right])
}

table label(quantity: Quantity) -> Str {
  :inclination  => "inclination (deg)"
  :node         => "ascending node (deg)"
  :eccentricity => "eccentricity"
  :perigee      => "argument of perigee (deg)"
  :anomaly      => "mean anomaly (deg)"
  :motion       => "mean motion (rev/day)"
  :drag         => "drag term"
}

fn shown(set: Tle, quantity: Quantity) -> Text {
  values = set.elements.values
  match quantity {
    :inclination => values.inclination.to_degrees().to_fixed(4)
    :node => values.node.to_degrees().to_fixed(4)
    :eccentricity => values.eccentricity.to_fixed(7)
    :perigee => values.perigee.to_degrees().to_fixed(4)
    :anomaly => values.mean_anomaly.to_degrees().to_fixed(4)
    :motion => tle.revolutions_per_day(set.elements).to_fixed(8)
    :drag => set.written(:drag)
  }
}

fn shown_total(refit: Refit, set: Tle) -> Text {
  total = refit.kept.total(set.elements)
  if total.is_finite() { total.to_fixed(2) } else { "-" }
}

// Says how far to rely on the new elements: one message, and then up to two more warnings.
fn reliability(refit: Refit) -> Text {
  // The timing is never called good when the kept sightings miss by over four times their accuracy.
  spec miss = (refit.kept.total(refit.refitted.elements) / F64(refit.kept.sightings.size)).sqrt()
  claim if miss > 4.0 { not result.starts_with("Timing is good") }
  claim if miss > 4.0 { result.starts_with("Warning: the kept sightings miss by ") }

  // Nor is it when any of the six elements was held.
  claim every quantity: Quantity {
    if quantity is not :drag and not refit.kept.model.fitted.has(quantity) {
      not result.starts_with("Timing is good")
    }
  }

  // Nor when the two latest sightings are both outliers. There's a warning in its place.
  claim every last in 0..refit.sightings.size {
    every before in 0..refit.sightings.size {
      if are_latest_two(refit.sightings, last, before)
          and refit.is_outlier[last]
          and refit.is_outlier[before] {
        result.starts_with("Warning: ")
      }
    }
  }

  main_message(refit) + steps_warning(refit) + tilt_warning(refit)
}

// Returns the first of these five messages that applies.
fn main_message(refit: Refit) -> Text {
  if refit.excessive_miss() is some(times) {
    return "Warning: the kept sightings miss by {times.to_fixed(1)} times their accuracy, "
      + "so don't rely on the new elements.\n"
      + "Check the times, the angles, the site and the accuracy.\n"
  }

  seconds = timing.seconds_per_day(refit.kept, refit.refitted.elements)
    else return "Warning: these sightings don't pin down the orbit, "
      + "so the new elements may predict worse\n"
      + "than the old ones. Add sightings from another pass.\n"

  if refit.ends_in_outliers() {
    return "Warning: the latest sightings are outliers, so the orbit may have changed.\n"
      + "Check their times, or fit again without the earlier sightings.\n"
  }

  held = refit.kept.model.fitted.held_elements().map(quantity => quantity.name)
  if not held.is_empty() {
    return "No timing is given, as it depends on what was held: {held.join(", ")}.\n"
  }

  "Timing is good to about {seconds.to_fixed(2)} s for each day ahead, unless the drag changes.\n"
}

fn steps_warning(refit: Refit) -> Text {
  if refit.has_converged { return "" }
  "Warning: the fit was still improving when it ran out of steps.\n"
}

// A wrong hour, date or longitude turns the whole orbit, which then fits as well as the true one.
fn tilt_warning(refit: Refit) -> Text {
  claim if tilt.if_excessive(refit.start, refit.refitted) is none {
    result.is_empty()
  } else {
    result.starts_with("Warning: the new orbit is tilted ")
  }

  degrees = tilt.if_excessive(refit.start, refit.refitted) else return ""
  "Warning: the new orbit is tilted {degrees.to_fixed(1)} degrees from the starting one.\n"
    + "Check that the times are UTC, and check the date and the longitude.\n"
}

fn residual_table(refit: Refit) -> Text {
  residuals = refit.kept.model.residuals(refit.refitted.elements, refit.sightings)
  var rows: List<List<Text>> = [["line", "time", "azimuth", "elevation", "on the sky"]]
  for index, sighting in refit.sightings {
    var row = residual_row(sighting, residuals[index])
    if refit.is_outlier[index] { row.push("outlier") }
    rows.push(row)
  }

  "Residuals (seen minus predicted, in degrees)\n"
    + unicode.format_table(rows, [:right, :left, :right, :right, :right])
}

fn residual_row(sighting: Sighting, residual: Residual<F64>?) -> List<Text> {
  claim result.size == 5 and result[1] == timestamp.print(sighting.moment)

  var row: List<Text> = ["{sighting.line_number}", timestamp.print(sighting.moment)]
  row.extend(match residual {
    some(found) => [
      signed_degrees(found.azimuth_millidegrees),
      signed_degrees(found.elevation_millidegrees),
      found.offset.length().to_fixed(3),
    ]
    none => ["-", "-", "-"]
  })

  row
}

fn signed_degrees(millidegrees: Int) -> Text {
  sign = if millidegrees < 0 { "-" } else { "+" }
  "{sign}{millidegrees.abs() / 1000}.{(millidegrees.abs() % 1000).zero_pad(3)}"
}

fn outlier_summary(refit: Refit) -> Text {
  var lines = List<Text>()
  for index, sighting in refit.sightings {
    if refit.is_outlier[index] { lines.push("{sighting.line_number}") }
  }

  match lines.size {
    0 => "Outliers: none\n"
    1 => "Outliers, left out of the fit: line {lines[0]}\n"
    else => "Outliers, left out of the fit: lines {lines.join(", ")}\n"
  }
}

pub fn of_forecast(search: Search, forecast: Forecast) -> Text {
  var text = "Visible passes above {search.min_elevation} degrees, "
    + "from {to_the_second(search.from)} to {to_the_second(search.until)}\n"

  var rows: List<List<Text>> = [["pass", "", "time", "azimuth", "elevation"]]
  for index, pass in forecast.passes {
    rows.push(point_row("{index + 1}", "appears", pass.first))
    rows.push(point_row("", "highest", pass.highest))
    rows.push(point_row("", "vanishes", pass.last))
  }

  alignments: [Align; 5] = [:right, :left, :left, :right, :right]
  text += if forecast.passes.is_empty() { "none\n" } else { unicode.format_table(rows, alignments) }
  if forecast.stopped_at is some(moment) {
    text += "The search stopped at {to_the_second(moment)}, when the elements give no position. "
      + "The satellite may have come down.\n"
  }

  text
}

fn point_row(number: Str, event: Str, point: Point) -> List<Text> {
  Direction { azimuth, elevation } = point.direction
  [number, event, to_the_second(point.moment), azimuth.to_fixed(1), elevation.to_fixed(1)]
}

fn to_the_second(moment: Moment) -> Text { time.format_ms(moment)[..19] + "Z" }

test "milli-degrees are printed exactly" {
  expect [-180_000, -7, 0, 179_999].map(signed_degrees)
    == ["-180.000", "-0.007", "+0.000", "+179.999"]
}
