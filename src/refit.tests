import random
import server/scenarios { run_command, write_file }
import ./cases
import ./choice { Quantity }
import ./main { file_of, site, with_tool }
import ./samples
import ./sky { Direction }
import ./watcher

// Expects the same outliers as from the true set, and a total that differs only by rounding.
pub fn expect_as_good_as_from_truth(
  truth: Tle,
  start: Tle,
  sightings: [Sighting],
  list: Str = "elements",
) {
  wanted = run(truth, watcher.site, sightings, watcher.choose(list))
  found = run(start, watcher.site, sightings, watcher.choose(list))
  expect found.is_outlier == wanted.is_outlier
  expect found.kept.total(found.refitted.elements)
    < wanted.kept.total(wanted.refitted.elements) + 0.1
}

test "exact sightings give back the true set, digit for digit" {
  truth = tle.parse(each(samples.vanguard, samples.delta_debris, samples.low_perigee))
  start = each(truth, watcher.drifted(truth, 30.0))
  refit = run(start, watcher.site, watcher.exact_sightings(truth, 12))
  expect refit.refitted.lines() == truth.lines()
}

test "high orbits are recovered too" {
  truth = tle.parse(each(samples.flat_transfer, samples.molniya, samples.geostationary))
  refit = run(watcher.drifted(truth, 10.0), watcher.site, watcher.exact_sightings(truth, 12))
  expect watcher.worst_error_km(truth, refit.refitted.elements) < 0.1
}

test "two passes are enough, even two months after the epoch" {
  truth = tle.parse(samples.delta_debris)
  sightings = watcher.with_noisy_angles(watcher.daily_passes(truth, 60, 2), each(1, 2, 3))
  refit = run(watcher.drifted(truth, 10.0), watcher.site, sightings)
  expect refit.has_converged and not refit.is_outlier.has(true)
  expect refit.kept.total(refit.refitted.elements) <= refit.kept.total(truth.elements)
}

data Nonsense { minute: i16, azimuth: u8, elevation: i8 }

fn Nonsense.sighting(self, epoch: Moment) -> Sighting {
  Sighting {
    line_number: 1,
    moment: epoch + 1m * Int(@minute),
    seen: Direction {
      azimuth: F64(@azimuth) * 360.0 / 255.0,
      elevation: F64(@elevation) * 90.0 / 128.0,
    },
    accuracy: 0.1,
  }
}

test "sightings that fit no orbit still give a valid set that's no worse" (
  nonsense: [Nonsense; 4],
) {
  set_time_limit(120s)
  start = tle.parse(samples.delta_debris)
  sightings = nonsense.map(it => it.sighting(start.epoch))
  refit = run(start, watcher.site, sightings)
  printed = tle.parse(refit.refitted.lines().join("\n"))
  expect refit.kept.total(printed.elements) <= refit.kept.total(start.elements)
}

test "whatever is chosen, sightings that fit no orbit give a set that's no worse, or are refused" {
  set_time_limit(120s)
  number = each(1..128)
  var rng = random.new(u64(number))
  start = tle.parse(samples.delta_debris)
  sightings = List.filled_by(
    4,
    _ => Nonsense {
      minute: i16(rng.between(-5000, 5000)),
      azimuth: u8(rng.below(256)),
      elevation: i8(rng.below(128)),
    }.sighting(start.epoch),
  )

  fitted = watcher.choice_number(number)
  no_negative_drag = fitted.has(:drag) and each(false, true)
  refit = run(start, watcher.site, sightings, fitted, no_negative_drag) catch :unwritable { return }
  if no_negative_drag { expect refit.refitted.elements.drag >= 0.0 }

  printed = tle.parse(refit.refitted.lines().join("\n"))
  expect refit.kept.total(printed.elements) <= refit.kept.total(start.elements)
  for quantity in Quantity.all {
    expect fitted.has(quantity) or printed.written(quantity) == start.written(quantity)
  }
}

test "a starting set that the rounded fit doesn't beat is given back" with scenarios {
  cases.expect_report("given_back")
}

test "a year that's mistyped by millennia doesn't hold up a geostationary fit" with scenarios {
  seen = file_of(watcher.exact_sightings(tle.parse(samples.geostationary), 12))
  with_tool(() => {
    write_file("high.tle", samples.geostationary)
    write_file("seen", "9{seen[1..]}")
    output = run_command("high.tle seen {site} --days 0").stdout
    expect output.contains("\nOutliers, left out of the fit: line 1\n")
  })
}
