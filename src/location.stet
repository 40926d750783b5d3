// A lane's rough location, from how far the gap between the waves puts it from each station, and
// the time that a P-only reading implies from there.
import ./assumptions { Assumptions, Depth }
import ./lanes { Entry, micros_apart }
import ./reading { Reading }
import ./trilaterate { Fit, Place, Range }

// Two fits that are no further apart than this are one rough place.
const same_place_km = 20.0

// A second place fits about as well as the best: its misfit is at most this many times the best's,
// plus a margin.
const second_misfit_ratio = 1.5
const second_misfit_margin_km = 2.0

// In km. No straight path through the Earth is this long.
const max_path = 13_000

// Only `locate` can make one of these, so nothing shows a location that it refuses.
pub type Location {
  pub readonly place: Place,
  // In km.
  pub readonly misfit: F64,
  // Another place that fits about as well. Stations that are nearly in a line, as Chile's are,
  // can't tell one side of that line from the other.
  pub readonly second_place: Place?,
}

// What a lane with no location has fewer than three of that agree.
pub type Shortage = stations | sites

pub type Outcome = located(Location) | too_few(Shortage)

// What a lane is located from, or else why it can't be.
type Basis = ranges(List<Range>) | too_few(Shortage)

pub fn Outcome.location(self) -> Location? {
  if self is :located(found) { found } else { none }
}

pub fn station_of(measured: Reading) -> Place {
  Place { latitude: measured.latitude, longitude: measured.longitude }
}

// In km, if the earthquake began at that time.
pub fn distance(measured: Reading, began: Moment, assumed: Assumptions) -> F64 {
  p_travel = measured.p_time - began
  p_travel.float_seconds() * F64(assumed.p_speed.units) / 100.0
}

spec fn has_three_stations(entries: [Entry], counts: fn(Entry) -> Bool) -> Bool {
  any first in entries {
    any second in entries {
      any third in entries {
        counts(first)
          and counts(second)
          and counts(third)
          and first.reading.station != second.reading.station
          and first.reading.station != third.reading.station
          and second.reading.station != third.reading.station
      }
    }
  }
}

spec fn is_elsewhere(first: Entry, second: Entry) -> Bool {
  first.reading.latitude != second.reading.latitude
    or first.reading.longitude != second.reading.longitude
}

spec fn has_three_sites(entries: [Entry], counts: fn(Entry) -> Bool) -> Bool {
  any first in entries {
    any second in entries {
      any third in entries {
        counts(first)
          and counts(second)
          and counts(third)
          and is_elsewhere(first, second)
          and is_elsewhere(first, third)
          and is_elsewhere(second, third)
      }
    }
  }
}

pub spec fn has_three_agreeing(full: [Entry], assumed: Assumptions) -> Bool {
  lanes.middle_time(full) is some(began)
    and has_three_stations(full, entry => entry.implies_about(began, assumed.tolerance))
    and has_three_sites(full, entry => entry.implies_about(began, assumed.tolerance))
}

fn is_same_station(first: Entry, second: Entry) -> Bool {
  first.reading.station == second.reading.station
}

// Each sensor at a site can have its own code.
fn is_same_site(first: Entry, second: Entry) -> Bool {
  first.reading.latitude == second.reading.latitude
    and first.reading.longitude == second.reading.longitude
}

// True if there are three entries of which no two are the same.
fn spans_three(entries: [Entry], is_same: fn(Entry, Entry) -> Bool) -> Bool {
  first = entries.first() else return false
  second = entries.first_where(it => not is_same(it, first)) else return false
  entries.any(it => not is_same(it, first) and not is_same(it, second))
}

spec fn is_range_of(range: Range, entry: Entry, assumed: Assumptions) -> Bool {
  entry.implied is some(began)
    and identical(range.station.latitude, entry.reading.latitude)
    and identical(range.station.longitude, entry.reading.longitude)
    and identical(range.km, distance(entry.reading, began, assumed))
}

spec fn is_from_one_that_agrees(range: Range, full: [Entry], assumed: Assumptions) -> Bool {
  lanes.middle_time(full) is some(began) and any entry in full {
    entry.implies_about(began, assumed.tolerance) and is_range_of(range, entry, assumed)
  }
}

fn can_be_second_place(fit: Fit, best: Fit) -> Bool {
  fit.is_local_best
    and fit.place.km_to(best.place) > same_place_km
    and fit.misfit <= second_misfit_ratio * best.misfit + second_misfit_margin_km
}

// `full` is a lane's full readings. Strays are left out, since they're probably from another
// earthquake.
fn basis(full: [Entry], assumed: Assumptions) -> Basis {
  claim (result is :ranges(_)) == has_three_agreeing(full, assumed)
  claim if result is :ranges(ranges) {
    not ranges.is_empty()
      and every range in ranges { is_from_one_that_agrees(range, full, assumed) }
  }

  // It's short of stations just when fewer than three agree. Otherwise it can only lack sites.
  claim (result is not :too_few(:stations))
    == (lanes.middle_time(full) is some(began)
      and has_three_stations(full, entry => entry.implies_about(began, assumed.tolerance)))

  began = lanes.middle_time(full) else return :too_few(:stations)
  agreeing = full.filter(entry => entry.implies_about(began, assumed.tolerance))
  if not spans_three(agreeing, is_same_station) { return :too_few(:stations) }
  if not spans_three(agreeing, is_same_site) { return :too_few(:sites) }

  :ranges(agreeing.map(entry => Range {
    station: station_of(entry.reading),
    km: distance(entry.reading, entry.time(), assumed),
  }))
}

pub fn locate(full: [Entry], assumed: Assumptions) -> Outcome {
  // There's a location just when three stations, at three sites, agree with the lane's time.
  claim (result is :located(_)) == has_three_agreeing(full, assumed)

  // The search is at the assumed depth, and every range in it is from a reading that agrees.
  claim before trilaterate.fits(ranges, depth) {
    identical(depth, F64(assumed.depth))
      and every range in ranges { is_from_one_that_agrees(range, full, assumed) }
  }

  match basis(full, assumed) {
    :ranges(ranges) => :located(best_fit(ranges, assumed.depth))
    :too_few(shortage) => :too_few(shortage)
  }
}

// This is much quicker than locating either.
pub fn is_located_alike(
  first: [Entry],
  first_assumed: Assumptions,
  second: [Entry],
  second_assumed: Assumptions,
) -> Bool {
  claim if result {
    identical(locate(first, first_assumed), locate(second, second_assumed))
  }

  :ranges(ours) = basis(first, first_assumed) else return false
  :ranges(theirs) = basis(second, second_assumed) else return false
  if first_assumed.depth != second_assumed.depth or ours.size != theirs.size { return false }

  for at, range in ours {
    if not is_same_range(range, theirs[at]) { return false }
  }

  true
}

fn is_same_range(first: Range, second: Range) -> Bool {
  claim if result { identical(first, second) }

  first.km.bits() == second.km.bits()
    and first.station.latitude.bits() == second.station.latitude.bits()
    and first.station.longitude.bits() == second.station.longitude.bits()
}

fn best_fit(ranges: [Range], depth: Depth) -> Location {
  fits = trilaterate.fits(ranges, F64(depth))
  best = fits[0]
  Location {
    place: best.place,
    misfit: best.misfit,
    second_place: fits.first_where(fit => can_be_second_place(fit, best))?.place,
  }
}

pub fn max_travel(assumed: Assumptions) -> Duration {
  1s * (max_path * 100 / assumed.p_speed.units)
}

// When the earthquake began, if this reading's P wave came from the assumed depth below a place.
fn implied_from(place: Place, measured: Reading, assumed: Assumptions) -> Moment {
  claim 0 <= measured.p_time.micros() - result.micros() <= max_travel(assumed).micros()

  km = place.km_from_depth(F64(assumed.depth), station_of(measured))
  seconds = km * 100.0 / F64(assumed.p_speed.units)
  micros =
    (seconds * 1e6).round().to_int(0, max_travel(assumed).micros()) else panic("both are on Earth")
  measured.p_time - 1us * micros
}

// The time that a P-only reading implies, for a lane that's here and began then.
pub fn Location.implied_time(
  self,
  measured: Reading,
  began: Moment,
  assumed: Assumptions,
) -> Moment {
  claim 0 <= measured.p_time.micros() - result.micros() <= max_travel(assumed).micros()

  // It's from a place that the lane shows, and neither place would bring it nearer.
  claim result == implied_from(@place, measured, assumed)
    or @second_place is some(second) and result == implied_from(second, measured, assumed)
  claim micros_apart(result, began) <= micros_apart(implied_from(@place, measured, assumed), began)
  claim if @second_place is some(second) {
    micros_apart(result, began) <= micros_apart(implied_from(second, measured, assumed), began)
  }

  first = implied_from(@place, measured, assumed)
  second = implied_from(@second_place else return first, measured, assumed)
  if (second - began).micros().abs() < (first - began).micros().abs() { second } else { first }
}

// Such as "31.57S 71.67W".
pub fn place_text(place: Place) -> Text {
  north = if place.latitude < 0.0 { "S" } else { "N" }
  east = if place.longitude < 0.0 { "W" } else { "E" }
  "{place.latitude.abs().to_fixed(2)}{north} {place.longitude.abs().to_fixed(2)}{east}"
}
