// What the watcher has chosen to fit. The rest is held at its value for the epoch.

// The cases have the names that --fit takes.
pub type Quantity = inclination | node | eccentricity | perigee | anomaly | motion | drag

pub type Choice { is_fitted: [Bool; 7] }  // for each Quantity
  claim @is_fitted.has(true)

pub const six_elements = Choice { is_fitted: [true, true, true, true, true, true, false] }

fn Choice.of(is_fitted: [Bool; 7]) -> Choice? {
  if is_fitted.has(true) { Choice { is_fitted } } else { none }
}

pub fn Choice.has(self, quantity: Quantity) -> Bool { @is_fitted[Int(quantity)] }

pub fn Choice.count(self) -> Int {
  claim 1 <= result <= 7

  @is_fitted.count(it => it)
}

// Each sighting gives two numbers, so it takes this many to settle what's fitted. Any so many can
// be fitted exactly.
pub fn Choice.min_sightings(self) -> Int {
  claim 1 <= result <= 4 and 2 * result - 1 <= @count() <= 2 * result

  (@count() + 1) / 2
}

// Returns none if that leaves nothing to fit.
pub fn Choice.without(self, quantity: Quantity) -> Choice? {
  var is_fitted = @is_fitted
  is_fitted[Int(quantity)] = false
  Choice.of(is_fitted)
}

// Returns those of the six elements that aren't fitted.
pub fn Choice.held_elements(self) -> List<Quantity> {
  Quantity.all.filter(quantity => six_elements.has(quantity) and not @has(quantity))
}

pub Choice is Shown {
  fn text(self) -> Text {
    if @held_elements().is_empty() {
      return if @has(:drag) { "elements,drag" } else { "elements" }
    }

    Quantity.all.filter(quantity => @has(quantity)).map(quantity => quantity.name).join(",")
  }
}

pub Choice is FromText {
  misfit = "must be a list of inclination, node, eccentricity, perigee, anomaly, "
    + "motion, drag or elements, with commas between"

  fn read(text: Str) -> Choice? {
    var is_fitted = [false; 7]
    for name in text.split(',') {
      if name == "elements" {
        is_fitted[..6].fill(true)
      } else {
        is_fitted[Int(try Quantity.from_name(name))] = true
      }
    }

    Choice.of(is_fitted)
  }
}
