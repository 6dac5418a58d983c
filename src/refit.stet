// From an element set and sightings to a new element set.
import ./fit { Fit, Problem }
import ./outliers { min_sightings }
import ./residuals { Model }
import ./sightings { Sighting }
import ./sky { Site }
import ./tle { Tle }

pub data Refit {
  start: Tle,
  refitted: Tle,
  sightings: List<Sighting>,
  is_outlier: List<Bool>,  // for each sighting
  kept: Problem,           // the sightings that aren't outliers
  has_converged: Bool,
}

// If passes may be further off than this after a day, a watcher could well miss them.
const max_useful_seconds_per_day = 30.0

// Returns how early or late the satellite may run for each day of prediction, as one standard
// deviation. Returns none if that's so much that the new elements shouldn't be relied on.
pub fn Refit.timing_seconds_per_day(self) -> F64? {
  seconds = (try @kept.mean_motion_uncertainty(@refitted.elements)) * 86_400.0
  if seconds <= max_useful_seconds_per_day { seconds } else { none }
}

pub type Refusal = too_few_sightings(Int) | no_position(line_number: Int) | unwritable

pub Refusal is Shown {
  fn text(self) -> Text {
    match self {
      :too_few_sightings(count) => "six elements need at least 3 sightings, but there are {count}"
      :no_position(line_number) =>
        "line {line_number}: the starting elements give no position then, as if it had come down"
      :unwritable => "the best fit is an orbit that a two-line element set can't hold"
    }
  }
}

pub fn run(start: Tle, site: Site, sightings: [Sighting]) -> Refit {
  // The watcher is never handed worse elements than they brought, even after rounding.
  claim if succeeds {
    result.kept.total(result.refitted.elements) <= result.kept.total(start.elements)
  }

  claim if succeeds {
    result.is_outlier.size == sightings.size and outliers.keeps_enough(result.is_outlier)
  }

  if sightings.size < min_sightings { fail Refusal.too_few_sightings(sightings.size) }

  model = Model { site, epoch: start.epoch, drag: start.drag }
  judgment = outliers.judge(model, start.elements, sightings)
  kept = judgment.fit.problem
  for index, residual in model.residuals(start.elements.values, kept.sightings) {
    if residual is none { fail Refusal.no_position(kept.sightings[index].line_number) }
  }

  // The search changed its weights as it went. So its whole way, to the elements as they'll be
  // printed, is considered as one more step.
  rounded = start.with_elements(judgment.fit.elements) else fail Refusal.unwritable
  var whole_way = Fit(kept, start.elements)
  refitted = if whole_way.consider(rounded.elements) { rounded } else { start }

  Refit {
    start,
    refitted,
    sightings,
    is_outlier: judgment.is_outlier,
    kept,
    has_converged: judgment.has_converged,
  }
}
