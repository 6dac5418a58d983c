// Predicts when a satellite can be seen: it's high enough and sunlit, and the watcher's sky is
// dark.
import time
import ./sgp4 { Orbit }
import ./sky { Direction, Site }
import ./sun
import ./tle { Tle }

// The Sun's elevation at the end of civil twilight, in degrees.
const dusk_elevation = -6.0

// The report can only print the times of the years 0 to 9999.
pub data Search { from: Moment, until: Moment, min_elevation: F64 }
  where time.min_millis <= from.ms() and until.ms() <= time.max_millis

pub data Point { moment: Moment, direction: Direction<F64> }
pub data Pass { first: Point, highest: Point, last: Point }

pub data Forecast {
  passes: List<Pass>,
  stopped_at: Moment?,  // when the search ended early, as the satellite had no position
}

// Tries every second, so that even a glimpse at the edge of the Earth's shadow is found.
pub fn predict(set: Tle, site: Site, search: Search) -> Forecast {
  var orbit = Orbit(set.epoch, set.elements.drag, set.elements.values)
  var passes = List<Pass>()
  for second in search.from.seconds()..search.until.seconds() {
    moment = Moment.from_seconds(second)

    // A fall by day counts too, since SGP4 may give positions again after one.
    position_km = orbit.position_km(moment) else return Forecast { passes, stopped_at: moment }
    sun_km = sun.position_km(moment)
    if site.direction_to(sun_km, moment).elevation > dusk_elevation { continue }

    direction = site.direction_to(position_km, moment)
    if direction.elevation >= search.min_elevation and sun.lights(sun_km, position_km) {
      add_point(edit passes, Point { moment, direction })
    }
  }

  Forecast { passes, stopped_at: none }
}

// A point continues the last pass if it comes a second after it, and otherwise begins a new one.
fn add_point(edit passes: List<Pass>, point: Point) {
  if passes.last() is some(latest) and latest.last.moment + 1s == point.moment {
    edit pass = passes[passes.size - 1]
    pass.last = point
    if point.direction.elevation > pass.highest.direction.elevation { pass.highest = point }
  } else {
    passes.push(Pass { first: point, highest: point, last: point })
  }
}
