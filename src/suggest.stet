// Which readings might belong in which lanes.
import ./lanes { Entry, Lane, Layout, Tolerance }

spec fn is_near(entry: Entry, lane: Lane, tolerance: Tolerance) -> Bool {
  lane.offset(entry) is some(offset) and offset.micros().abs() <= tolerance.units * 10_000
}

// The implied time is within the tolerance, and the lane has room for the reading's station.
pub spec fn may_be_suggested(entry: Entry, lane: Lane, tolerance: Tolerance) -> Bool {
  is_near(entry, lane, tolerance)
    and every member in lane.entries { member.reading.station != entry.reading.station }
}

pub spec fn is_stray(entry: Entry, home: Lane, tolerance: Tolerance) -> Bool {
  not is_near(entry, home, tolerance)
}

// A leftover, or a stray in its own lane.
pub spec fn is_unplaced(entry: Entry, layout: Layout, tolerance: Tolerance) -> Bool {
  any leftover in layout.leftovers { identical(leftover, entry) } or any home in layout.lanes {
    is_stray(entry, home, tolerance) and any member in home.entries { identical(member, entry) }
  }
}

fn suits(entry: Entry, lane: Lane, tolerance: Tolerance) -> Bool {
  claim result == may_be_suggested(entry, lane, tolerance)

  lane.agrees_with(entry, tolerance)
    and not lane.entries.any(member => member.reading.station == entry.reading.station)
}

// The leftovers and other lanes' strays that suit this lane, nearest first.
pub fn readings_for(lane: Lane, layout: Layout, tolerance: Tolerance) -> List<Entry> {
  claim every entry in result { may_be_suggested(entry, lane, tolerance) }
  claim every entry in layout.leftovers {
    if may_be_suggested(entry, lane, tolerance) { lanes.holds(result, entry.id) }
  }

  claim every other in layout.lanes {
    every entry in other.entries {
      if is_stray(entry, other, tolerance) and may_be_suggested(entry, lane, tolerance) {
        lanes.holds(result, entry.id)
      }
    }
  }

  claim every entry in result { is_unplaced(entry, layout, tolerance) }

  var found = List<Entry>()
  for at, other in layout.lanes {
    invariant every kept in found { is_unplaced(kept, layout, tolerance) }
    invariant every done in layout.lanes[..at] {
      every entry in done.entries {
        if is_stray(entry, done, tolerance) and may_be_suggested(entry, lane, tolerance) {
          lanes.holds(found, entry.id)
        }
      }
    }

    invariant every kept in found { may_be_suggested(kept, lane, tolerance) }

    for entry in other.entries {
      if not other.agrees_with(entry, tolerance) and suits(entry, lane, tolerance) {
        found.push(entry)
      }
    }
  }

  found.append(layout.leftovers.filter(entry => suits(entry, lane, tolerance)))
  found.sorted_by(entry => lane.time_from(entry))
}

// The position in `candidates` of the lane that suits this reading best.
pub fn lane_for(entry: Entry, candidates: [Lane], tolerance: Tolerance) -> Size? {
  claim if result is some(at) {
    at < candidates.size and may_be_suggested(entry, candidates[at], tolerance)
  }

  claim if result is none {
    every lane in candidates { not may_be_suggested(entry, lane, tolerance) }
  }

  var best: Size? = none
  for at, lane in candidates {
    if not suits(entry, lane, tolerance) { continue }
    if best is some(so_far) and candidates[so_far].time_from(entry) <= lane.time_from(entry) {
      continue
    }

    best = at
  }

  best
}
