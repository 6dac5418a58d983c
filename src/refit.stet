// From an element set and sightings to a new element set.
import ./burn
import ./choice { Choice }
import ./closeness
import ./fit { Fit, Problem }
import ./orbit_search
import ./outliers { Judgment }
import ./residuals { Model, Residual }
import ./rounding
import ./sightings { Sighting, are_latest_two, latest_two }
import ./sky { Site }
import ./tle { Tle }

// The report is made from this, so what's claimed here holds of every report.
pub type Refit {
  pub readonly start: Tle,
  pub readonly refitted: Tle,
  pub readonly sightings: List<Sighting>,
  pub readonly is_outlier: List<Bool>,  // for each sighting
  pub readonly kept: Problem,           // the sightings that aren't outliers
  pub readonly has_converged: Bool,
}
  claim outliers.has_the_unmarked(@kept, @sightings, @is_outlier)
  claim @kept.sightings.size >= @kept.model.fitted.min_sightings()

  // At most half of the sightings beyond the fewest are left out, so over half of all are kept.
  claim 2 * @kept.sightings.size >= @sightings.size + @kept.model.fitted.min_sightings()

  // The totals are for the epoch of both sets.
  claim @kept.model.epoch == @start.epoch and @refitted.epoch == @start.epoch
  claim @refitted.differs_only_in_elements_or_drag(@start, @kept.model.fitted)

  // What isn't fitted is printed as it was given, and has the value that it had.
  claim @refitted.keeps_what_is_held(@start, @kept.model.fitted)

  // A drag term that stopped at zero is printed as zero, unless the starting set is given back.
  claim if @kept.model.is_drag_stopped and @kept.model.fitted.has(:drag) {
    @refitted.has_zero_drag() or identical(@refitted, @start)
  }

  // The new elements give a position for every sighting that's kept. The starting ones may not.
  claim @kept.total(@refitted.elements) < F64.infinity()

  // The watcher is never handed worse elements than they brought, even after rounding.
  claim @kept.total(@refitted.elements) <= @kept.total(@start.elements)
  claim identical(@refitted, @start)
    or @kept.total(@refitted.elements) < @kept.total(@start.elements)

// Returns how many times their accuracy the kept sightings miss by, as a root mean square, if
// that's so much that the new elements shouldn't be relied on.
pub fn Refit.excessive_miss(self) -> F64? {
  claim (result is not none)
    == ((@kept.total(@refitted.elements) / F64(@kept.sightings.size)).sqrt() > 4.0)

  closeness.excessive_miss(@kept.total(@refitted.elements), @kept.sightings.size)
}

// Says whether the two latest sightings are both outliers, as they are after a burn.
pub fn Refit.ends_in_outliers(self) -> Bool {
  claim result == any last in 0..@sightings.size {
    any before in 0..@sightings.size {
      are_latest_two(@sightings, last, before) and @is_outlier[last] and @is_outlier[before]
    }
  }

  (last, before) = latest_two(@sightings) else return false
  @is_outlier[last] and @is_outlier[before]
}

pub type Refusal =
  | too_few_sightings(fitted: Choice, count: Int)
  | no_position(line_number: Int)
  | unwritable

pub Refusal is Shown {
  fn text(self) -> Text {
    match self {
      :too_few_sightings(fitted, count) => {
        subject = if fitted == choice.six_elements {
          "six elements need"
        } else {
          "--fit {fitted.text()} needs"
        }

        needed = fitted.min_sightings().with_noun("sighting", "sightings")
        "{subject} at least {needed}, but there are {count}"
      }
      :no_position(line_number) =>
        "line {line_number}: the starting elements give no position then, as if it had come down"
      :unwritable => "the best fit is an orbit that a two-line element set can't hold"
    }
  }
}

// With `no_negative_drag`, a fitted drag term that would be negative stops at zero. The starting
// set is still given back if it's no worse, even if its own term is negative.
pub fn run(
  start: Tle,
  site: Site,
  sightings: [Sighting],
  fitted: Choice = choice.six_elements,
  no_negative_drag: Bool = false,
) -> Refit {
  claim if succeeds {
    identical(result.start, start)
      and identical(result.sightings[..], sightings)
      and identical(result.kept.model.site, site)
      and result.kept.model.fitted == fitted
  }

  spec m = fitted.min_sightings()
  claim (fails :too_few_sightings(_, _)) == (sightings.size < m)

  // With the option, a fitted drag term is negative only in a starting set that's given back.
  claim if succeeds and no_negative_drag and fitted.has(:drag) {
    result.refitted.elements.drag >= 0.0 or identical(result.refitted, start)
  }

  claim if succeeds and result.kept.model.is_drag_stopped { no_negative_drag and fitted.has(:drag) }

  // Elements that have come down before too many of the sightings are refused, unless those are
  // enough to show a burn. Elements that last through all of them never are.
  spec model_at_start = Model { site, epoch: start.epoch, fitted }
  spec lost = model_at_start.residuals(start.elements, sightings).count(it => it is none)
  claim if sightings.size >= m and 2 * lost > sightings.size - m {
    fails :no_position(_) or burn.is_sure_to_show(start.elements, fitted, sightings)
  }

  claim if fails :no_position(_) { lost > 0 }

  // If they give no position for a sighting that's kept, the new elements miss by at most 4.
  claim if succeeds {
    every index, residual in model_at_start.residuals(start.elements, sightings) {
      if residual is none and not result.is_outlier[index] {
        result.kept.total(result.refitted.elements) <= 16.0 * F64(result.kept.sightings.size)
      }
    }
  }

  if sightings.size < fitted.min_sightings() {
    fail Refusal.too_few_sightings(fitted, sightings.size)
  }

  model = Model { site, epoch: start.epoch, fitted }
  at_start = model.residuals(start.elements, sightings)
  if are_too_many_lost(at_start, fitted)
      and not burn.is_sure_to_show(start.elements, fitted, sightings) {
    first = at_start.find_where(it => it is none) else panic("some were counted")
    fail Refusal.no_position(sightings[first].line_number)
  }

  free = orbit_search.run(model, start.elements, sightings)
  if not (no_negative_drag and fitted.has(:drag)) { return conclude(start, sightings, free) }

  // What counts is the term as it would be printed. If nothing would be, it's the fit's own.
  as_without: Refit? = conclude(start, sightings, free) catch refusal {
    if not (free.fit.elements.drag < 0.0) { fail refusal }
    none
  }

  if as_without is some(refit) and refit.refitted.elements.drag >= 0.0 { return refit }
  conclude(start, sightings, orbit_search.run_without_drag(start.elements, free.fit, sightings))
}

pub proof fn option_changes_only_a_negative_drag_term(
  start: Tle,
  site: Site,
  sightings: [Sighting],
  fitted: Choice,
) {
  claim if run(start, site, sightings, fitted, false) returns without
      and (without.refitted.elements.drag >= 0.0 or not fitted.has(:drag)) {
    run(start, site, sightings, fitted, true) returns found and identical(found, without)
  }
}

// Rounds the fit to the set that's printed, or refuses it.
fn conclude(start: Tle, sightings: [Sighting], judgment: Judgment) -> Refit {
  proved require judgment.fit.problem.model.epoch == start.epoch
  proved require judgment.is_sound(judgment.fit.problem.model, sightings)

  claim if succeeds {
    identical(result.start, start)
      and identical(result.sightings[..], sightings)
      and identical(result.kept.model, judgment.fit.problem.model)
  }

  spec at_start = judgment.fit.problem.model.residuals(start.elements, sightings)
  claim never (fails :too_few_sightings(_, _))
  claim if fails :no_position(_) { at_start.any(it => it is none) }
  claim if succeeds {
    every index, residual in at_start {
      if residual is none and not result.is_outlier[index] {
        result.kept.total(result.refitted.elements) <= 16.0 * F64(result.kept.sightings.size)
      }
    }
  }

  check_outlasting(start, sightings, judgment)

  // The search changed its weights as it went. So its whole way, to the elements as they'll be
  // printed, is considered as one more step.
  rounded = rounding.round_off(start, judgment.fit) else fail Refusal.unwritable
  var whole_way = Fit(judgment.fit.problem, start.elements)
  is_better = whole_way.consider(rounded.elements)

  // The starting set may be far better than any with no drag, and then it has other outliers.
  model = judgment.fit.problem.model
  printed = if model.is_drag_stopped and not is_better {
    outliers.judge_as_given(model, start.elements, sightings)
  } else {
    Judgment { ..judgment, fit: whole_way }
  }

  // Rounding can bring down an orbit that only just lasts until a sighting.
  if printed.fit.total == F64.infinity() { fail Refusal.unwritable }

  // It can also spoil a fit that was close.
  check_outlasting(start, sightings, printed)

  Refit {
    start,
    refitted: if is_better { rounded } else { start },
    sightings,
    is_outlier: printed.is_outlier,
    kept: printed.fit.problem,
    has_converged: judgment.has_converged,
  }
}

// A satellite that was raised outlasts its old elements, but only a close fit shows that it was.
fn check_outlasting(start: Tle, sightings: [Sighting], judgment: Judgment) {
  model = judgment.fit.problem.model
  at_start = model.residuals(start.elements, sightings)

  // An outlier needs no position. But if too many have none, some of them must have been kept, so
  // the marks could only change which line is named. They're ignored then, to name the first of
  // them all, as `run` does when it refuses before the search.
  has_lost_too_many = are_too_many_lost(at_start, model.fitted)
  is_left_out = judgment.is_outlier.map(is_outlier => is_outlier and not has_lost_too_many)
  if first_lost_line(sightings, at_start, is_left_out) is some(line_number)
      and not closeness.is_close(judgment.fit.total, judgment.fit.problem.sightings.size) {
    fail Refusal.no_position(line_number)
  }
}

// Says whether more sightings have no residual than may be left out.
fn are_too_many_lost(residuals: [Residual<F64>?], fitted: Choice) -> Bool {
  2 * residuals.count(it => it is none) > residuals.size - fitted.min_sightings()
}

// Returns the line of the first sighting that has no residual, and isn't left out.
fn first_lost_line(
  sightings: [Sighting],
  residuals: [Residual<F64>?],
  is_left_out: [Bool],
) -> Int? {
  require is_left_out.size == residuals.size
  claim (result is none)
    == every index, residual in residuals { residual is not none or is_left_out[index] }

  for index, residual in residuals {
    if residual is none and not is_left_out[index] { return sightings[index].line_number }
  }

  none
}
