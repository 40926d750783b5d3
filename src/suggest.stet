// Which readings might belong in which lanes.
import ./assumptions { Assumptions }
import ./lanes { Entry, Lane }
import ./layouts { Layout }

spec fn is_near(entry: Entry, lane: Lane, assumed: Assumptions) -> Bool {
  lane.implied_time(entry, assumed) is some(implied)
    and lane.agreed_time() is some(began)
    and lanes.micros_apart(implied, began) <= assumed.tolerance.units * 10_000
}

// The implied time is within the tolerance, and the lane has room for the reading's station.
pub spec fn may_be_suggested(entry: Entry, lane: Lane, assumed: Assumptions) -> Bool {
  is_near(entry, lane, assumed)
    and every member in lane.entries { member.reading.station != entry.reading.station }
}

// It's a stray in its own lane, or is unchecked there.
pub spec fn is_loose(entry: Entry, home: Lane, assumed: Assumptions) -> Bool {
  not is_near(entry, home, assumed)
}

// A leftover, a stray or an unchecked reading.
pub spec fn is_unplaced(entry: Entry, layout: Layout, assumed: Assumptions) -> Bool {
  any leftover in layout.leftovers { identical(leftover, entry) } or any home in layout.lanes {
    is_loose(entry, home, assumed) and any member in home.entries { identical(member, entry) }
  }
}

fn suits(entry: Entry, lane: Lane, assumed: Assumptions) -> Bool {
  claim result == may_be_suggested(entry, lane, assumed)

  // Nothing is suggested for a lane with no time, and no P-only reading for one with no location.
  claim if result {
    lane.full_count > 0 and (entry.reading.is_full() or lane.location(assumed) is not none)
  }

  lane.agrees_with(entry, assumed)
    and not lane.entries.any(member => member.reading.station == entry.reading.station)
}

// How far a reading is from a lane that it suits.
fn micros_off(entry: Entry, lane: Lane, assumed: Assumptions) -> Int {
  lane.micros_off(entry, assumed) else panic("it agrees, so it was checked")
}

// The leftovers, strays and unchecked readings that suit this lane, nearest first.
pub fn readings_for(lane: Lane, layout: Layout, assumed: Assumptions) -> List<Entry> {
  claim every entry in result { may_be_suggested(entry, lane, assumed) }
  claim every entry in layout.leftovers {
    if may_be_suggested(entry, lane, assumed) { lanes.holds(result, entry.id) }
  }

  claim every other in layout.lanes {
    every entry in other.entries {
      if is_loose(entry, other, assumed) and may_be_suggested(entry, lane, assumed) {
        lanes.holds(result, entry.id)
      }
    }
  }

  claim every entry in result { is_unplaced(entry, layout, assumed) }

  var found = List<Entry>()
  for other in layout.lanes {
    invariant every kept in found { may_be_suggested(kept, lane, assumed) }

    for entry in other.entries {
      if suits(entry, lane, assumed) and not other.agrees_with(entry, assumed) { found.push(entry) }
    }
  }

  found.append(layout.leftovers.filter(entry => suits(entry, lane, assumed)))
  found.sorted_by(entry => micros_off(entry, lane, assumed))
}

// The position in `candidates` of the lane that suits this reading best.
pub fn lane_for(entry: Entry, candidates: [Lane], assumed: Assumptions) -> Size? {
  claim if result is some(at) {
    at < candidates.size and may_be_suggested(entry, candidates[at], assumed)
  }

  claim if result is none {
    every lane in candidates { not may_be_suggested(entry, lane, assumed) }
  }

  var best: Size? = none
  for at, lane in candidates {
    if not suits(entry, lane, assumed) { continue }
    if best is some(so_far)
        and micros_off(entry, candidates[so_far], assumed) <= micros_off(entry, lane, assumed) {
      continue
    }

    best = at
  }

  best
}
