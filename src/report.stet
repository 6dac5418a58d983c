// The text that the command prints.
import unicode
import ./residuals { Residual }
import ./sightings { Sighting }
import ./timestamp

pub fn residual_table(sightings: [Sighting], residuals: [Residual<F64>?]) -> Text {
  var rows: List<List<Text>> = [["line", "time", "azimuth", "elevation", "on the sky"]]
  for index, sighting in sightings { rows.push(residual_row(sighting, residuals[index])) }

  "Residuals (seen minus predicted, in degrees)\n"
    + unicode.format_table(rows, [:right, :left, :right, :right, :right])
}

fn residual_row(sighting: Sighting, residual: Residual<F64>?) -> List<Text> {
  var row: List<Text> = ["{sighting.line_number}", timestamp.print(sighting.moment)]
  row.extend(match residual {
    some(found) => [
      signed_degrees(found.azimuth_millidegrees),
      signed_degrees(found.elevation_millidegrees),
      found.offset.length().to_fixed(3),
    ]
    none => ["-", "-", "-"]
  })

  row
}

fn signed_degrees(millidegrees: Int) -> Text {
  sign = if millidegrees < 0 { "-" } else { "+" }
  "{sign}{millidegrees.abs() / 1000}.{(millidegrees.abs() % 1000).zero_pad(3)}"
}

test "milli-degrees are printed exactly" {
  expect [-180_000, -7, 0, 179_999].map(signed_degrees)
    == ["-180.000", "-0.007", "+0.000", "+179.999"]
}
