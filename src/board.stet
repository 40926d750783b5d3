// Which event each reading belongs to, and the ways to change that.
import ./reading { Reading }

// A position in `Board.readings`.
pub type ReadingId = Size

// A position in `Board.event_names`.
pub type EventId = Size

// A reading as a file lists it, with the name of its event if it has one.
pub data Listing { reading: Reading, event: Text? }

pub type Board {
  // Every version of the board shares these, since they never change.
  pub readonly readings: Frozen<List<Reading>>,
  // Each reading's one event, or none if it's a leftover.
  pub readonly homes: List<EventId?>,
  // An event keeps its place here after its last reading has left.
  pub readonly event_names: List<Text>,
}
  claim @homes.size == @readings.value.size
  claim every home in @homes {
    if home is some(event) { event < @event_names.size }
  }
  // An event holds at most one reading per station.
  claim has_no_repeated_station(@readings.value, @homes)

spec fn has_no_repeated_station(readings: [Reading], homes: [EventId?]) -> Bool {
  every i in 0..homes.size {
    every j in 0..homes.size {
      if i != j and homes[i] is not none and homes[i] == homes[j] {
        readings[i].station != readings[j].station
      }
    }
  }
}

// Of two listings, the first is in the way of the second: it has the same event and station, and is
// the only full one, or the earlier of one kind.
spec fn is_in_the_way(listings: [Listing], other: Int, at: Int) -> Bool {
  if not (0 <= other < listings.size and 0 <= at < listings.size) { return false }
  is_full = listings[other].reading.s_time is not none
  listings[other].event == listings[at].event
    and listings[other].reading.station == listings[at].reading.station
    and if is_full == (listings[at].reading.s_time is not none) { other < at } else { is_full }
}

// Only the first `count` listings are looked at.
spec fn starts_as_listed(
  listings: [Listing],
  count: Int,
  at: Int,
  home: EventId?,
  names: [Text],
) -> Bool {
  if not (0 <= at < listings.size) { return false }
  is_displaced = any other in 0..count { is_in_the_way(listings, other, at) }
  if home is some(event) {
    event < names.size and listings[at].event == some(names[event]) and not is_displaced
  } else {
    listings[at].event is none or is_displaced
  }
}

// Of a station's readings in one event, the first full one stays, or the first if none is full. The
// others become leftovers.
pub fn Board.new(listings: [Listing]) -> Board {
  claim result.readings.value.size == listings.size
  claim every i in 0..listings.size { identical(result.readings.value[i], listings[i].reading) }

  // Each reading starts in the event that it's listed in, unless another takes its place.
  claim every i in 0..listings.size {
    starts_as_listed(listings, listings.size, i, result.homes[i], result.event_names)
  }

  claim result.event_names.all_distinct(name => name)

  var readings = List<Reading>(), homes = List<EventId?>(), event_names = List<Text>()
  var ids = Map<Text, EventId>(), holders = Map<(EventId, Text), ReadingId>()
  for at, listing in listings {
    invariant readings.size == at and homes.size == at
    invariant every name, event in ids { event < event_names.size and event_names[event] == name }
    invariant every event, name in event_names { ids.get(name) == some(event) }
    invariant every i in 0..at { starts_as_listed(listings, at, i, homes[i], event_names) }
    invariant every i in 0..at { identical(readings[i], listings[i].reading) }
    invariant every i in 0..at {
      if listings[i].event is some(name) {
        ids.get(name) is some(event)
          and holders.get((event, listings[i].reading.station)) is some(holder)
          and (holder == i or is_in_the_way(listings, holder, i))
      }
    }

    invariant every pair, holder in holders {
      holder < at and homes[holder] == some(pair.0) and readings[holder].station == pair.1
    }

    invariant every i in 0..at {
      if homes[i] is some(event) {
        event < event_names.size and holders.get((event, readings[i].station)) == some(i)
      }
    }

    var home: EventId? = none
    if listing.event is some(name) {
      if not ids.has(name) {
        ids[name] = event_names.size
        event_names.push(name)
      }

      event = ids.get(name) else panic("it was just added")
      edit holder = holders.get_or_insert((event, listing.reading.station), at)
      if holder != at and listing.reading.is_full() and not readings[holder].is_full() {
        homes[holder] = none
        holder = at
      }

      if holder == at { home = event }
    }

    readings.push(listing.reading)
    homes.push(home)
  }

  Board { readings: Frozen.of(readings), homes, event_names }
}

pub fn Board.station(self, id: ReadingId) -> Str { @readings.value[id].station }

pub fn Board.has_p_only(self) -> Bool { @readings.value.any(measured => not measured.is_full()) }

// The reading that the event has from this station.
pub fn Board.holder(self, event: EventId, station: Str) -> ReadingId? {
  claim if result is some(id) {
    id < @homes.size and @homes[id] == some(event) and @readings.value[id].station == station
  }

  claim if result is none {
    every id in 0..@homes.size {
      @homes[id] != some(event) or @readings.value[id].station != station
    }
  }

  for id, home in @homes {
    if home == some(event) and @station(id) == station { return id }
  }

  none
}

// Adds an event with no readings. It's named "STEM.2", or by the next number that's free.
pub fn Board.add_event(edit self, stem: Str) -> EventId {
  claim result == (old @event_names).size and @event_names.size == result + 1
  claim not (old @event_names).has(@event_names[result])
  claim identical(@readings, old @readings) and @homes == old @homes

  var number = 1, name = Text(stem)
  while @event_names.has(name) {
    number += 1
    name = "{stem}.{number}"
  }

  @event_names.push(name)
  @event_names.size - 1
}

pub data StationTaken { holder: ReadingId }

// Moves a reading to an event, or to the leftovers.
pub fn Board.move(edit self, id: ReadingId, home: EventId?) {
  require id < @homes.size
  require if home is some(event) { event < @event_names.size }

  // It's refused just when that event has another reading from the station.
  claim fails
    == (home is not none and any other in 0..@homes.size {
      other != id and (old @homes)[other] == home and @station(other) == @station(id)
    })

  claim if succeeds { @homes[id] == home } else { @homes == old @homes }
  claim identical(@readings, old @readings)
  claim every other in 0..@homes.size { other == id or @homes[other] == (old @homes)[other] }

  if home is some(event) and @holder(event, @station(id)) is some(holder) and holder != id {
    fail StationTaken { holder }
  }

  @homes[id] = home
}

// Two readings from one station change places.
pub fn Board.trade(edit self, first: ReadingId, second: ReadingId) {
  require first < @homes.size, second < @homes.size
  require @station(first) == @station(second)

  claim identical(@readings, old @readings)
  claim @homes[first] == (old @homes)[second] and @homes[second] == (old @homes)[first]
  claim every id in 0..@homes.size {
    id == first or id == second or @homes[id] == (old @homes)[id]
  }

  @homes.swap(first, second)
}

// Moves those of an event's readings that are in `leaving` to a new event, and returns that.
pub fn Board.split(edit self, event: EventId, leaving: Set<ReadingId>) -> EventId {
  require event < @event_names.size

  claim identical(@readings, old @readings)
  claim result == (old @event_names).size
  claim every id in 0..@homes.size {
    was = (old @homes)[id]
    @homes[id] == if was == some(event) and leaving.has(id) { some(result) } else { was }
  }

  new_event = @add_event(@event_names[event])
  @homes = List.filled_by(@homes.size, id => {
    if @homes[id] == some(event) and leaving.has(id) { some(new_event) } else { @homes[id] }
  })

  new_event
}

// Moves the readings of `source` to `target`. Where both have a reading from one station, the
// target keeps its own, unless only the other is full. The one that isn't kept becomes a leftover.
pub fn Board.merge(edit self, source: EventId, target: EventId) {
  require source != target, target < @event_names.size

  claim identical(@readings, old @readings)
  claim every id in 0..@homes.size {
    (was, station) = ((old @homes)[id], @readings.value[id].station)
    is_full = @readings.value[id].s_time is not none
    is_left_over = if was == some(source) {
      (old self).has_station(target, station, true)
        or not is_full and (old self).has_station(target, station, false)
    } else {
      was == some(target) and not is_full and (old self).has_station(source, station, true)
    }

    @homes[id] == if is_left_over { none } else if was == some(source) { some(target) } else { was }
  }

  (arriving, taken) = (@stations(source), @stations(target))
  @homes = List.filled_by(@homes.size, id => {
    if @homes[id] != some(source) and @homes[id] != some(target) { return @homes[id] }

    measured = @readings.value[id]
    is_kept = if @homes[id] == some(source) {
      not taken.has((measured.station, true))
        and (measured.is_full() or not taken.has((measured.station, false)))
    } else {
      measured.is_full() or not arriving.has((measured.station, true))
    }

    if is_kept { some(target) } else { none }
  })
}

// Every reading of the event becomes a leftover.
pub fn Board.merge_into_leftovers(edit self, event: EventId) {
  claim identical(@readings, old @readings)
  claim every id in 0..@homes.size {
    was = (old @homes)[id]
    @homes[id] == if was == some(event) { none } else { was }
  }

  for id in 0..@homes.size {
    if @homes[id] == some(event) { @homes[id] = none }
  }
}

spec fn Board.has_station(self, event: EventId, station: Text, is_full: Bool) -> Bool {
  any id in 0..@homes.size {
    @homes[id] == some(event)
      and @readings.value[id].station == station
      and (@readings.value[id].s_time is not none) == is_full
  }
}

// Each of an event's stations, and whether its reading is full.
fn Board.stations(self, event: EventId) -> Set<(Text, Bool)> {
  claim every station: Text {
    result.has((station, true)) == @has_station(event, station, true)
      and result.has((station, false)) == @has_station(event, station, false)
  }

  var stations = Set<(Text, Bool)>()
  for id, home in @homes {
    if home == some(event) {
      _ = stations.add((@readings.value[id].station, @readings.value[id].is_full()))
    }
  }

  stations
}
