// A simulated watcher, who makes sightings of a known orbit for the tests to recover.
import math { tau }
import random
import ./choice { Choice, Quantity }
import ./elements { Classical, Elements }
import ./residuals { Model }
import ./samples
import ./sgp4 { Orbit }
import ./sightings { Sighting }
import ./sky { Direction, Site }
import ./tle { Tle }

pub const site = Site(35.0, -80.0, 90.0)
pub const accuracy = 0.05

pub fn model_for(set: Tle, fitted: Choice = choice.six_elements) -> Model {
  Model { site, epoch: set.epoch, fitted }
}

pub fn true_direction(truth: Tle, moment: Moment) -> Direction<F64> {
  position_km = Orbit(truth.epoch, truth.elements.drag, truth.elements.values).position_km(moment)
  site.direction_to(position_km else panic("it fell"), moment)
}

// Returns exact sightings, spread over the three days after the epoch.
pub fn exact_sightings(truth: Tle, count: Int) -> List<Sighting> {
  var in_view = List<(Moment, Direction<F64>)>()
  for minute in 0..3 * 1440 {
    moment = Moment.from_ms(truth.epoch.ms()) + 1m * minute
    seen = true_direction(truth, moment)
    if seen.elevation > 10.0 { in_view.push((moment, seen)) }
  }

  List.filled_by(count, index => {
    (moment, seen) = in_view[index * in_view.size / count]
    Sighting { line_number: index + 1, moment, seen, accuracy }
  })
}

// Returns exact sightings of the first pass after each of these days, so many of each.
pub fn sightings_after(truth: Tle, days_and_counts: [(F64, Int)]) -> List<Sighting> {
  watch(truth, days_and_counts, Routine { min_elevation: 15.0, looks_every: 1m, rests_for: 1h })
}

// Returns six exact sightings from each of some higher passes about a day apart, from this day on.
pub fn daily_passes(truth: Tle, first_day: Int, pass_count: Int) -> List<Sighting> {
  plan = List.filled(pass_count, (F64(first_day), 6))
  watch(truth, plan, Routine { min_elevation: 20.0, looks_every: 30s, rests_for: 20h })
}

// The watcher waits until the satellite is high enough, follows it for two minutes, and then rests.
// Some tests' seeds were picked for the passes that these numbers lead to.
data Routine { min_elevation: F64, looks_every: Duration, rests_for: Duration }

fn watch(truth: Tle, days_and_counts: [(F64, Int)], routine: Routine) -> List<Sighting> {
  var sightings = List<Sighting>(), moment = Moment.from_ms(truth.epoch.ms())
  for (day, count) in days_and_counts {
    moment =
      max(moment, Moment.from_ms(truth.epoch.ms() + (day * 86_400e3).to_int_clamped(0, 1 << 50)))
    while true_direction(truth, moment).elevation < routine.min_elevation {
      moment += routine.looks_every
    }

    for _ in 0..count {
      seen = true_direction(truth, moment)
      sightings.push(Sighting { line_number: sightings.size + 1, moment, seen, accuracy })
      moment += 1ms * (120_000 / count)
    }

    moment += routine.rests_for
  }

  sightings
}

// Changes only the angles that were seen.
pub fn with_noisy_angles(
  sightings: [Sighting],
  seed: u64,
  noise: F64 = accuracy,
) -> List<Sighting> {
  var rng = random.new(seed)
  sightings.map(sighting => {
    Direction { azimuth, elevation } = sighting.seen
    across = noise * rng.normal() / elevation.to_radians().cos()
    seen = Direction {
      azimuth: (azimuth + across).floor_mod(360.0),
      elevation: elevation + noise * rng.normal(),
    }

    Sighting { ..sighting, seen }
  })
}

// Changes only the accuracy that the sightings state.
pub fn with_stated_accuracy(sightings: [Sighting], stated: F64) -> List<Sighting> {
  sightings.map(sighting => Sighting { ..sighting, accuracy: stated })
}

// Changes both, so that the sightings are this accurate, and say so.
pub fn with_noise_as_stated(exact: [Sighting], degrees: F64, seed: u64) -> List<Sighting> {
  with_noisy_angles(with_stated_accuracy(exact, degrees), seed, degrees)
}

pub fn with_values(set: Tle, values: Classical<F64>) -> Tle {
  elements = Elements.of(values, set.elements.drag) else panic("not an ellipse")
  set.with_elements(elements, choice.six_elements) else panic("can't be written")
}

// Returns a set that's wrong in every element, and this many degrees ahead along its orbit.
pub fn drifted(truth: Tle, degrees_ahead: F64) -> Tle {
  values = truth.elements.values
  with_values(truth, Classical {
    inclination: values.inclination + 0.05.to_radians(),
    node: values.node - 0.2.to_radians(),
    eccentricity: values.eccentricity + 0.001,
    perigee: values.perigee + 0.5.to_radians(),
    mean_anomaly: values.mean_anomaly + (degrees_ahead - 0.5).to_radians(),
    mean_motion: values.mean_motion * 1.0001,
  })
}

// Returns the farthest that the elements put the satellite from the truth, over four days.
pub fn worst_error_km(truth: Tle, elements: Elements) -> F64 {
  var true_orbit = Orbit(truth.epoch, truth.elements.drag, truth.elements.values)
  var orbit = Orbit(truth.epoch, elements.drag, elements.values)
  var worst = 0.0
  for hour in 0..96 {
    moment = truth.epoch + 1h * hour
    true_position = true_orbit.position_km(moment) else panic("it fell")
    position = orbit.position_km(moment) else return F64.infinity()
    worst = max(worst, (position - true_position).length())
  }

  worst
}

// Returns by how many seconds the elements are early or late at worst, while the satellite is
// really in view in the day after the last sighting.
pub fn worst_timing_error(truth: Tle, elements: Elements, sightings: [Sighting]) -> F64 {
  last = sightings.map(sighting => sighting.moment).max() else panic("no sightings")
  var true_orbit = Orbit(truth.epoch, truth.elements.drag, truth.elements.values)
  var orbit = Orbit(truth.epoch, elements.drag, elements.values)
  var worst = 0.0
  for step in 0..=720 {
    moment = last + 2m * step
    true_position = true_orbit.position_km(moment) else panic("it fell")
    if site.direction_to(true_position, moment).elevation < 0.0 { continue }

    one_second = (true_orbit.position_km(moment + 1s) else panic("it fell")) - true_position
    error = (orbit.position_km(moment) else return F64.infinity()) - true_position
    worst = max(worst, error.dot(one_second).abs() / one_second.length_squared())
  }

  worst
}

// A made-up satellite that's about a week from coming down.
pub const sinking = """
  1 99001U 85999B   27001.50000000  .00000000  00000-0  10000-2 0  9997
  2 99001  51.6000 163.0000 0005000  10.0000 200.0000 16.24000000 12344
  """

// Returns the set that a satellite had before it was raised, which comes down sooner.
pub fn before_raising(truth: Tle, extra_revolutions_per_day: F64) -> Tle {
  values = truth.elements.values
  mean_motion = values.mean_motion + extra_revolutions_per_day * tau / 1440.0
  with_values(truth, Classical { ..values, mean_motion })
}

// Returns a low orbit of any inclination that the watcher can see, whose perigee is over 300 km up.
pub fn draw_low_orbit(edit rng: random.Rng) -> Tle {
  revolutions_per_day = 12.0 + 3.6 * rng.float()
  radius_km = 42_241.0 / revolutions_per_day.pow(2.0 / 3.0)
  with_values(tle.parse(samples.round_orbit), Classical {
    inclination: (40.0 + 70.0 * rng.float()).to_radians(),
    node: tau * rng.float(),
    eccentricity: (1.0 - 6700.0 / radius_km) * rng.float().powi(2),
    perigee: tau * rng.float(),
    mean_anomaly: tau * rng.float(),
    mean_motion: revolutions_per_day * tau / 1440.0,
  })
}

// Returns the set with a mean motion that's this many revolutions a day too high, and with the
// satellite this many radians too far along its orbit at the epoch.
pub fn before_burn(truth: Tle, revolutions_per_day: F64, radians_ahead: F64) -> Tle {
  raised = before_raising(truth, revolutions_per_day)
  with_values(raised, raised.elements.advanced(radians_ahead).values)
}

pub fn choose(list: Str) -> Choice { Choice.read(list) else panic("no such names") }

// Returns one of the 127 choices. Each bit of the number stands for a quantity.
pub fn choice_number(number: Int) -> Choice {
  choose(Quantity.all.filter(it => ((number >> Int(it)) & 1) == 1).map(it => it.name).join(","))
}

pub fn with_drag(set: Tle, drag: F64) -> Tle {
  elements = Elements.of(set.elements.values, drag) else panic("not an ellipse")
  set.with_elements(elements, choose("drag")) else panic("can't be written")
}

// Returns the set with a drag term that adds about this many revolutions a day by that day.
pub fn with_decay(set: Tle, revolutions_per_day: F64, day: F64) -> Tle {
  minutes = day * 1440.0
  lead = sgp4.steady_drift(set.elements.values, 1e-7, minutes).mean_anomaly
    - sgp4.steady_drift(set.elements.values, 0.0, minutes).mean_anomaly
  with_drag(set, 1e-7 * revolutions_per_day * day * tau / (2.0 * lead))
}

// Returns a set that's wrong in what's fitted, and true in the rest.
pub fn wrong_in(truth: Tle, fitted: Choice) -> Tle {
  wrong = with_drag(drifted(truth, 1.0), 2.0 * truth.elements.drag)
  truth.with_elements(wrong.elements, fitted) else panic("can't be written")
}
