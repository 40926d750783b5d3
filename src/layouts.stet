// A board as the analyst sees it: the leftovers, and a lane for each event, in time order.
import ./assumptions { Assumptions }
import ./board { Board, EventId }
import ./lanes { Entry, Lane, holds }
import ./reading { SpeedRatio }

// Events that have no readings have no lane. The others are in the order of their times.
pub data Layout { leftovers: List<Entry>, lanes: List<Lane> }

// True if the entry is one of the board's readings, unaltered, which has this home.
spec fn is_true_to(entry: Entry, current: Board, ratio: SpeedRatio, home: EventId?) -> Bool {
  entry.id < current.homes.size
    and current.homes[entry.id] == home
    and identical(entry.reading, current.readings.value[entry.id])
    and entry.implied == entry.reading.implied_time(ratio)
}

pub spec fn Layout.is_true_to(self, current: Board, ratio: SpeedRatio) -> Bool {
  every entry in @leftovers { is_true_to(entry, current, ratio, none) } and every lane in @lanes {
    every entry in lane.entries { is_true_to(entry, current, ratio, lane.event) }
  }
}

pub fn group_by_event(current: Board, ratio: SpeedRatio) -> Layout {
  // No reading is left out, and none is anywhere but in its own lane.
  claim every id, home in current.homes {
    if home is none {
      holds(result.leftovers, id)
    } else {
      any lane in result.lanes { holds(lane.entries, id) }
    }
  }

  claim result.is_true_to(current, ratio)

  // No event has two lanes, and no reading is listed twice.
  claim result.lanes.all_distinct(lane => lane.event)
  claim result.leftovers.all_distinct(entry => entry.id)
  claim every lane in result.lanes { lane.entries.all_distinct(entry => entry.id) }

  // No lane shows two readings from one station.
  claim every lane in result.lanes { lane.entries.all_distinct(entry => entry.reading.station) }

  var leftovers = List<Entry>(), groups = List.filled(current.event_names.size, List<Entry>())
  for id, home in current.homes {
    invariant every done in 0..id {
      if current.homes[done] is some(event) {
        holds(groups[event], done)
      } else {
        holds(leftovers, done)
      }
    }

    invariant every event, group in groups {
      every entry in group { is_true_to(entry, current, ratio, event) }
    }

    invariant every group in groups {
      every entry in group { entry.id < id }
    }

    invariant every group in groups { group.all_distinct(entry => entry.id) }

    placed = current.readings.value[id]
    entry = Entry { id, reading: placed, implied: placed.implied_time(ratio) }
    if home is some(event) { groups[event].push(entry) } else { leftovers.push(entry) }
  }

  var lanes = List<Lane>()
  for event, group in take groups {
    invariant every id, home in current.homes {
      if home is some(done) and done < event {
        any lane in lanes { holds(lane.entries, id) }
      }
    }

    invariant every lane in lanes { lane.event < event }
    invariant lanes.all_distinct(lane => lane.event)
    invariant every lane in lanes { lane.entries.all_distinct(entry => entry.id) }

    if not group.is_empty() { lanes.push(Lane.new(event, group)) }
  }

  leftovers.sort_by(entry => entry.time())
  lanes.sort_by(lane => lane.time())
  Layout { leftovers, lanes }
}

// The two differ in nothing but the locations that their lanes remember.
pub spec fn Layout.is_like(self, other: Layout) -> Bool {
  identical(@leftovers, other.leftovers)
    and @lanes.size == other.lanes.size
    and every at, lane in @lanes {
      lane.event == other.lanes[at].event and identical(lane.entries, other.lanes[at].entries)
    }
}

// Also has each lane remember its location, since a P-only reading is checked against every lane.
// `earlier` is the lanes before the latest change, whose locations may still hold.
pub fn group_and_locate(current: Board, assumed: Assumptions, earlier: [Lane] = []) -> Layout {
  claim result.is_like(group_by_event(current, assumed.ratio))
  claim result.is_true_to(current, assumed.ratio)

  var layout = group_by_event(current, assumed.ratio)

  // With no such reading, a location is only looked for when it's shown.
  if not current.has_p_only() { return layout }

  var positions = Map<EventId, Size>()
  for at, lane in earlier { positions[lane.event] = at }
  for edit lane in layout.lanes {
    lane.remember_location(
      assumed,
      if positions.get(lane.event) is some(at) { earlier.get(at) } else { none },
    )
  }

  layout
}

// Nothing else in a layout depends on the tolerance.
pub fn Layout.remembers_locations(self) -> Bool { @lanes.any(lane => lane.remembers_location()) }

// How many lanes have a stray.
pub fn Layout.mixed_count(self, assumed: Assumptions) -> Size {
  @lanes.count(lane => lane.entries.any(entry => lane.disagrees_with(entry, assumed)))
}
