// Leaves out each pass in turn, in case it was mistimed as a whole.
import ./elements { Elements }
import ./leads { lead, shorter_way }
import ./residuals { Model }
import ./sampling
import ./sgp4
import ./sightings { Sighting }

// Each costs a search. With more passes than this, there are enough to leave out several at once.
const max_omissions = 6

// It takes this many full passes to settle the six elements, and so to show that another is wrong.
const min_passes_left = 3

// Returns the sightings without each full pass in turn, where enough are left to do without it.
// Only a low orbit's passes are left out.
pub fn each_pass(model: Model, start: Elements, sightings: [Sighting]) -> List<List<Sighting>> {
  if sgp4.is_in_deep_space(start.values) { return [] }

  passes = sampling.full_passes(start, sightings)

  // One pass that was seen in two bursts can look like two, so the parts don't replace the whole.
  parts = passes.flat_map(pass => overlapping(model, start, pass))
  var rests = without_each(passes, sightings) + without_each(parts, sightings)
  rests.retain(rest => sampling.full_passes(start, rest).size >= min_passes_left)
  rests
}

fn without_each(suspects: [List<Sighting>], sightings: [Sighting]) -> List<List<Sighting>> {
  List.filled_by(min(suspects.size, max_omissions), first => {
    var omitted = Set<Moment>()
    for index in first..suspects.size by max_omissions {
      omitted.extend(suspects[index].map(sighting => sighting.moment))
    }

    sightings.filter(sighting => not omitted.has(sighting.moment))
  })
}

// A wrong hour or date can put one pass in the time of another. If the leads of these sightings
// fall in two groups, with a gap that's wider than both together, returns each.
fn overlapping(model: Model, start: Elements, pass: [Sighting]) -> List<List<Sighting>> {
  first = lead(model, start, pass[0]) else return []
  by_lead = pass
    .filter_map(sighting => (shorter_way((try lead(model, start, sighting)) - first), sighting))
    .sorted_by(((ahead, _)) => ahead)
  width = by_lead[by_lead.size - 1].0 - by_lead[0].0
  for split in 3..by_lead.size - 2 {
    if by_lead[split].0 - by_lead[split - 1].0 > width / 2.0 {
      return [by_lead[..split].map(it => it.1), by_lead[split..].map(it => it.1)]
    }
  }

  []
}
