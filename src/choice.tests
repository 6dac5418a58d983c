import server/scenarios
import ./cases
import ./refit { run }
import ./samples
import ./tle
import ./watcher

fn quantities_in(list: Str) -> List<Quantity> {
  choice = Choice.read(list) else panic("it was refused")
  Quantity.all.filter(quantity => choice.has(quantity))
}

test "each name stands for one thing, and elements for six" {
  expect quantities_in("inclination,eccentricity,anomaly,drag")
    == [:inclination, :eccentricity, :anomaly, :drag]
  expect quantities_in("node,perigee,motion") == [:node, :perigee, :motion]
  expect quantities_in("elements")
    == [:inclination, :node, :eccentricity, :perigee, :anomaly, :motion]
  expect Choice.read("elements") == six_elements
}

test "names come in any order, and count once" {
  expect quantities_in("anomaly,node,anomaly") == [:node, :anomaly]
  expect Choice.read("drag,elements,node")?.count() == 7
  expect Choice.read("motion,anomaly,perigee,eccentricity,node,inclination") == six_elements
}

test "an empty or unknown name is refused" {
  expect Choice.read(each("", ",", "node,", ",node", "node,,drag", "speed", "Node", "node, drag"))
    is none
}

test "a choice reads back from its text" (is_fitted: [Bool; 7]) {
  if not is_fitted.has(true) { return }
  choice = Choice { is_fitted }
  expect Choice.read(choice.text()) == choice
}

test "the held elements are listed in order, without the drag term" {
  expect Choice.read("anomaly,node")?.held_elements()
    == [:inclination, :eccentricity, :perigee, :motion]
  expect six_elements.held_elements().is_empty()
}

test "an empty or unknown name is refused, naming the option" with scenarios {
  option = each("--fit anomaly,speed", "--fit anomaly,", "--fit=")
  result = cases.load("one_pass").without_option("--fit anomaly,node").run(option)
  expect result.exit_code == 2 and result.stdout == "" and result.stderr.contains("--fit")
}

test "what's named is fitted, and the rest is copied" with scenarios {
  cases.expect_report(
    each("one_pass", "one_sighting", "odd_columns", "with_drag", "negative_drag", "wrong_node_held")
  )
}

test "whatever is chosen, the true set comes back digit for digit, in spite of a blunder" {
  truth = tle.parse(samples.delta_debris)
  fitted = watcher.choice_number(each(1..128))
  var sightings = watcher.exact_sightings(truth, 12)
  sightings[4].seen.elevation += 3.0
  refit = run(watcher.wrong_in(truth, fitted), watcher.site, sightings, fitted)
  expect refit.refitted.lines() == truth.lines()
  expect refit.is_outlier == List.filled_by(12, index => index == 4)
}

test "the satellite may start anywhere along its orbit, if what's wrong is fitted" {
  truth = tle.parse(samples.delta_debris)
  sightings = watcher.sightings_after(truth, [(10.0, 4)])
  minutes = (sightings[2].moment - truth.epoch).float_seconds() / 60.0

  // Each of these amounts puts the satellite about a radian ahead.
  (quantity, amount, others) = each(
    (Quantity.anomaly, 1.0, ""),
    (Quantity.anomaly, 1.0, ",node"),
    (Quantity.node, 1.0, ""),
    (Quantity.perigee, 1.0, ",inclination"),
    (Quantity.motion, 1.0 / minutes, ",node"),
    (Quantity.drag, 2e-3, ""),
  )

  fitted = watcher.choose(quantity.name + others)
  wrong = truth.elements.plus(quantity, amount * each(-2.5, 1.0, 2.0)) else panic("not an ellipse")
  start = truth.with_elements(wrong, fitted) else panic("can't be written")
  expect run(start, watcher.site, sightings, fitted).refitted.lines() == truth.lines()
}
