fn fitted(list: Str) -> List<Quantity> {
  choice = Choice.read(list) else panic("it was refused")
  Quantity.all.filter(quantity => choice.has(quantity))
}

test "each name stands for one thing, and elements for six" {
  expect fitted("inclination,eccentricity,anomaly,drag")
    == [:inclination, :eccentricity, :anomaly, :drag]
  expect fitted("node,perigee,motion") == [:node, :perigee, :motion]
  expect fitted("elements") == [:inclination, :node, :eccentricity, :perigee, :anomaly, :motion]
  expect Choice.read("elements") == six_elements
}

test "names come in any order, and count once" {
  expect fitted("anomaly,node,anomaly") == [:node, :anomaly]
  expect Choice.read("drag,elements,node")?.count() == 7
  expect Choice.read("motion,anomaly,perigee,eccentricity,node,inclination") == six_elements
}

test "an empty or unknown name is refused" {
  expect Choice.read(each("", ",", "node,", ",node", "node,,drag", "speed", "Node", "node, drag"))
    is none
}

test "a choice reads back from its text" (is_fitted: [Bool; 7]) {
  if not is_fitted.has(true) { return }
  choice = Choice { is_fitted }
  expect Choice.read(choice.text()) == choice
}

test "the held elements are listed in order, without the drag term" {
  expect Choice.read("anomaly,node")?.held_elements()
    == [:inclination, :eccentricity, :perigee, :motion]
  expect six_elements.held_elements().is_empty()
}
