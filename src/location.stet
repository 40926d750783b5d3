// A lane's rough location, from how far the gap between the waves puts it from each station.
import ./assumptions { Assumptions }
import ./lanes { Entry, Lane, Tolerance }
import ./reading { Reading }
import ./trilaterate { Fit, Place, Range }

// Two fits that are closer than this, in km, are one rough place.
const same_place = 20.0

// Only `locate` can make one of these, so nothing shows a location that it refuses.
pub type Location {
  pub readonly place: Place,
  // In km.
  pub readonly misfit: F64,
  // Another place that fits about as well. Stations that are nearly in a line, as Chile's are,
  // can't tell one side of that line from the other.
  pub readonly rival: Place?,
}

// In km, if the earthquake began at that time.
pub fn distance(measured: Reading, began: Moment, assumed: Assumptions) -> F64 {
  p_travel = measured.p_time - began
  p_travel.float_seconds() * F64(assumed.p_speed.units) / 100.0
}

spec fn has_three_stations(entries: [Entry], counts: fn(Entry) -> Bool) -> Bool {
  any first in entries {
    any second in entries {
      any third in entries {
        counts(first)
          and counts(second)
          and counts(third)
          and first.reading.station != second.reading.station
          and first.reading.station != third.reading.station
          and second.reading.station != third.reading.station
      }
    }
  }
}

fn spans_three_stations(entries: [Entry]) -> Bool {
  claim result == has_three_stations(entries, _ => true)

  first = entries.first() else return false
  second = entries.first_where(it => it.reading.station != first.reading.station) else return false
  entries.any(
    it => it.reading.station != first.reading.station
      and it.reading.station != second.reading.station
  )
}

spec fn is_range_of(range: Range, entry: Entry, assumed: Assumptions) -> Bool {
  entry.implied is some(began)
    and identical(range.station.latitude, entry.reading.latitude)
    and identical(range.station.longitude, entry.reading.longitude)
    and identical(range.km, distance(entry.reading, began, assumed))
}

fn rivals(other: Fit, best: Fit) -> Bool {
  other.place.km_to(best.place) > same_place and other.misfit <= 1.5 * best.misfit + 2.0
}

// Strays are left out, since they're probably from another earthquake.
pub fn locate(lane: Lane, assumed: Assumptions) -> Location? {
  // There's a location just when three different stations agree with the lane's time.
  claim (result is not none)
    == has_three_stations(lane.entries, entry => lane.agrees_with(entry, assumed))

  // The search is at the assumed depth, and every range in it is from a reading that agrees.
  claim before trilaterate.fits(ranges, depth) {
    identical(depth, F64(assumed.depth)) and every range in ranges {
      any entry in lane.entries {
        lane.agrees_with(entry, assumed) and is_range_of(range, entry, assumed)
      }
    }
  }

  agreeing = lane.entries.filter(entry => lane.agrees_with(entry, assumed))
  if not spans_three_stations(agreeing) { return none }

  ranges = agreeing.map(entry => Range {
    station: Place { latitude: entry.reading.latitude, longitude: entry.reading.longitude },
    km: distance(entry.reading, entry.time(), assumed),
  })

  fits = trilaterate.fits(ranges, F64(assumed.depth))
  best = fits[0]
  Location {
    place: best.place,
    misfit: best.misfit,
    rival: fits.first_where(other => rivals(other, best))?.place,
  }
}

// Such as "31.57S 71.67W".
pub fn place_text(place: Place) -> Text {
  north = if place.latitude < 0.0 { "S" } else { "N" }
  east = if place.longitude < 0.0 { "W" } else { "E" }
  "{place.latitude.abs().to_fixed(2)}{north} {place.longitude.abs().to_fixed(2)}{east}"
}
