import ./samples
import ./tle
import ./watcher

test "elements contend if their total is within 9 of the best, or they miss by at most 1" {
  truth = tle.parse(samples.delta_debris)
  model = watcher.model_for(truth)
  (count, limit) = each((6, 9.0), (20, 20.0))
  exact = watcher.exact_sightings(truth, count)
  rival = truth.elements.advanced(1e-4)

  // The truth's total is zero, and the stated accuracy sets the rival's.
  (share, is_contender) = each((0.99, true), (1.01, false))
  total = misses(model, rival, exact).sum(miss => miss * miss)
  sightings =
    watcher.with_stated_accuracy(exact, watcher.accuracy * (total / (share * limit)).sqrt())
  expect find_contenders(model, [rival, truth.elements], sightings) == [is_contender, true]
}
