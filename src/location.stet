// A lane's rough location, from how far the gap between the waves puts it from each station, and
// the time that a P-only reading implies from there.
import ./assumptions { Assumptions, Depth }
import ./lanes { Entry, micros_apart }
import ./reading { Reading }
import ./trilaterate { Fit, Place, Range }

// Two fits that are closer than this, in km, are one rough place.
const same_place = 20.0

// In km. No straight path through the Earth is this long.
const max_path = 13_000

// Only `locate` can make one of these, so nothing shows a location that it refuses.
pub type Location {
  pub readonly place: Place,
  // In km.
  pub readonly misfit: F64,
  // Another place that fits about as well. Stations that are nearly in a line, as Chile's are,
  // can't tell one side of that line from the other.
  pub readonly rival: Place?,
}

// What a lane with no location has fewer than three of that agree.
pub type Shortage = stations | sites

pub fn station_of(measured: Reading) -> Place {
  Place { latitude: measured.latitude, longitude: measured.longitude }
}

// In km, if the earthquake began at that time.
pub fn distance(measured: Reading, began: Moment, assumed: Assumptions) -> F64 {
  p_travel = measured.p_time - began
  p_travel.float_seconds() * F64(assumed.p_speed.units) / 100.0
}

spec fn has_three_stations(entries: [Entry], counts: fn(Entry) -> Bool) -> Bool {
  any first in entries {
    any second in entries {
      any third in entries {
        counts(first)
          and counts(second)
          and counts(third)
          and first.reading.station != second.reading.station
          and first.reading.station != third.reading.station
          and second.reading.station != third.reading.station
      }
    }
  }
}

spec fn is_elsewhere(first: Entry, second: Entry) -> Bool {
  first.reading.latitude != second.reading.latitude
    or first.reading.longitude != second.reading.longitude
}

spec fn has_three_sites(entries: [Entry], counts: fn(Entry) -> Bool) -> Bool {
  any first in entries {
    any second in entries {
      any third in entries {
        counts(first)
          and counts(second)
          and counts(third)
          and is_elsewhere(first, second)
          and is_elsewhere(first, third)
          and is_elsewhere(second, third)
      }
    }
  }
}

pub spec fn has_three_agreeing(full: [Entry], assumed: Assumptions) -> Bool {
  lanes.middle_time(full) is some(began)
    and has_three_stations(full, entry => entry.implies_about(began, assumed.tolerance))
    and has_three_sites(full, entry => entry.implies_about(began, assumed.tolerance))
}

fn spans_three_stations(entries: [Entry]) -> Bool {
  claim result == has_three_stations(entries, _ => true)

  first = entries.first() else return false
  second = entries.first_where(it => it.reading.station != first.reading.station) else return false
  entries.any(
    it => it.reading.station != first.reading.station
      and it.reading.station != second.reading.station
  )
}

// Each sensor at a site can have its own code.
fn is_same_site(first: Entry, second: Entry) -> Bool {
  first.reading.latitude == second.reading.latitude
    and first.reading.longitude == second.reading.longitude
}

fn spans_three_sites(entries: [Entry]) -> Bool {
  claim result == has_three_sites(entries, _ => true)

  first = entries.first() else return false
  second = entries.first_where(it => not is_same_site(it, first)) else return false
  entries.any(it => not is_same_site(it, first) and not is_same_site(it, second))
}

spec fn is_range_of(range: Range, entry: Entry, assumed: Assumptions) -> Bool {
  entry.implied is some(began)
    and identical(range.station.latitude, entry.reading.latitude)
    and identical(range.station.longitude, entry.reading.longitude)
    and identical(range.km, distance(entry.reading, began, assumed))
}

spec fn is_from_one_that_agrees(range: Range, full: [Entry], assumed: Assumptions) -> Bool {
  lanes.middle_time(full) is some(began) and any entry in full {
    entry.implies_about(began, assumed.tolerance) and is_range_of(range, entry, assumed)
  }
}

fn rivals(other: Fit, best: Fit) -> Bool {
  other.is_local_best
    and other.place.km_to(best.place) > same_place
    and other.misfit <= 1.5 * best.misfit + 2.0
}

// What a lane is located from, given its full readings. Strays are left out, since they're probably
// from another earthquake.
fn ranges_of(full: [Entry], assumed: Assumptions) -> List<Range>? {
  claim (result is not none) == has_three_agreeing(full, assumed)
  claim if result is some(ranges) {
    not ranges.is_empty()
      and every range in ranges { is_from_one_that_agrees(range, full, assumed) }
  }

  began = try lanes.middle_time(full)
  agreeing = full.filter(entry => entry.implies_about(began, assumed.tolerance))
  if not spans_three_stations(agreeing) or not spans_three_sites(agreeing) { return none }

  agreeing.map(entry => Range {
    station: station_of(entry.reading),
    km: distance(entry.reading, entry.time(), assumed),
  })
}

pub fn locate(full: [Entry], assumed: Assumptions) -> Location? {
  // There's a location just when three stations, at three sites, agree with the lane's time.
  claim (result is not none) == has_three_agreeing(full, assumed)

  // The search is at the assumed depth, and every range in it is from a reading that agrees.
  claim before trilaterate.fits(ranges, depth) {
    identical(depth, F64(assumed.depth))
      and every range in ranges { is_from_one_that_agrees(range, full, assumed) }
  }

  best_fit(try ranges_of(full, assumed), assumed.depth)
}

// Why these full readings give no location.
pub fn shortage(full: [Entry], assumed: Assumptions) -> Shortage {
  began = lanes.middle_time(full) else return :stations
  agreeing_count = full.count(entry => entry.implies_about(began, assumed.tolerance))
  if agreeing_count < 3 { :stations } else { :sites }
}

// This is much quicker than locating either.
pub fn is_located_alike(
  first: [Entry],
  first_assumed: Assumptions,
  second: [Entry],
  second_assumed: Assumptions,
) -> Bool {
  claim if result {
    identical(locate(first, first_assumed), locate(second, second_assumed))
  }

  ours = ranges_of(first, first_assumed) else return false
  theirs = ranges_of(second, second_assumed) else return false
  if first_assumed.depth != second_assumed.depth or ours.size != theirs.size { return false }

  for at, range in ours {
    if not is_same_range(range, theirs[at]) { return false }
  }

  true
}

fn is_same_range(first: Range, second: Range) -> Bool {
  claim if result { identical(first, second) }

  first.km.bits() == second.km.bits()
    and first.station.latitude.bits() == second.station.latitude.bits()
    and first.station.longitude.bits() == second.station.longitude.bits()
}

fn best_fit(ranges: [Range], depth: Depth) -> Location {
  fits = trilaterate.fits(ranges, F64(depth))
  best = fits[0]
  Location {
    place: best.place,
    misfit: best.misfit,
    rival: fits.first_where(other => rivals(other, best))?.place,
  }
}

pub fn max_travel(assumed: Assumptions) -> Duration {
  1s * (max_path * 100 / assumed.p_speed.units)
}

// When the earthquake began, if this reading's P wave came from the assumed depth below a place.
fn implied_from(place: Place, measured: Reading, assumed: Assumptions) -> Moment {
  claim 0 <= measured.p_time.micros() - result.micros() <= max_travel(assumed).micros()

  km = place.km_from_depth(F64(assumed.depth), station_of(measured))
  seconds = km * 100.0 / F64(assumed.p_speed.units)
  micros =
    (seconds * 1e6).round().to_int(0, max_travel(assumed).micros()) else panic("both are on Earth")
  measured.p_time - 1us * micros
}

// The time that a P-only reading implies, for a lane that's here and began then.
pub fn Location.implied_time(
  self,
  measured: Reading,
  began: Moment,
  assumed: Assumptions,
) -> Moment {
  claim 0 <= measured.p_time.micros() - result.micros() <= max_travel(assumed).micros()

  // It's from a place that the lane shows, and neither place would bring it nearer.
  claim result == implied_from(@place, measured, assumed)
    or @rival is some(other) and result == implied_from(other, measured, assumed)
  claim micros_apart(result, began) <= micros_apart(implied_from(@place, measured, assumed), began)
  claim if @rival is some(other) {
    micros_apart(result, began) <= micros_apart(implied_from(other, measured, assumed), began)
  }

  first = implied_from(@place, measured, assumed)
  second = implied_from(@rival else return first, measured, assumed)
  if (second - began).micros().abs() < (first - began).micros().abs() { second } else { first }
}

// Such as "31.57S 71.67W".
pub fn place_text(place: Place) -> Text {
  north = if place.latitude < 0.0 { "S" } else { "N" }
  east = if place.longitude < 0.0 { "W" } else { "E" }
  "{place.latitude.abs().to_fixed(2)}{north} {place.longitude.abs().to_fixed(2)}{east}"
}
