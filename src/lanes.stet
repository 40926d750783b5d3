// A lane: one event's readings in time order, its agreed time, and how readings are checked there.
part remembered

import ./assumptions { Assumptions, Tolerance }
import ./board { EventId, ReadingId }
import ./location { Location, Outcome }
import ./reading { Reading }

// `implied` is the time that the reading implies by itself, which a P-only one doesn't.
pub data Entry { id: ReadingId, reading: Reading, implied: Moment? }
  where (implied is not none) == reading.is_full()

// The time that a reading is listed by.
pub fn Entry.time(self) -> Moment { @implied else @reading.p_time }

// The full readings come first, and then the P-only ones.
pub type Lane {
  pub readonly event: EventId,
  pub readonly entries: List<Entry>,
  pub readonly full_count: Size,
  // It's kept here, as every lane is asked for it many times for each key.
  median: Moment?,
  // A search is too slow to repeat for each P-only reading.
  remembered: Frozen<Search>? = none,
}
  claim @entries.size > 0 and @full_count <= @entries.size
  claim every row, entry in @entries { entry.reading.is_full() == (row < @full_count) }
  claim is_in_time_order(@entries)
  claim @median == middle_time(@entries[..@full_count])
  claim if @remembered is some(search) {
    identical(search.found, location.locate(@entries[..@full_count], search.assumed))
  }

spec fn is_in_time_order(entries: [Entry]) -> Bool {
  every i in 0..entries.size {
    every j in i..entries.size {
      if entries[i].reading.is_full() == entries[j].reading.is_full() {
        entries[i].time() <= entries[j].time()
      }
    }
  }
}

pub spec fn micros_apart(first: Moment, second: Moment) -> Int {
  (first.micros() - second.micros()).abs()
}

pub fn is_within(first: Moment, second: Moment, tolerance: Tolerance) -> Bool {
  claim result == (micros_apart(first, second) <= tolerance.units * 10_000)

  limit = tolerance.duration()
  first - second <= limit and second - first <= limit
}

// True for a full reading whose implied time is within the tolerance of this one.
pub fn Entry.implies_about(self, began: Moment, tolerance: Tolerance) -> Bool {
  @implied is some(implied) and is_within(implied, began, tolerance)
}

pub fn Lane.new(event: EventId, take entries: List<Entry>) -> Lane {
  require entries.size > 0

  claim result.event == event and is_permutation(result.entries, old entries)

  entries.sort_by(entry => (not entry.reading.is_full(), entry.time()))
  full_count = entries.find_where(entry => not entry.reading.is_full()) else entries.size
  median = middle_time(entries[..full_count])
  Lane { event, entries, full_count, median }
}

pub fn Lane.full(self) -> [Entry] { @entries[..@full_count] }

// The median of the full readings' implied times, which a few strays can't drag away. Of two middle
// times it's the earlier, because halfway between two earthquakes is the time of neither.
pub fn Lane.agreed_time(self) -> Moment? {
  claim (result is not none) == @entries.any(entry => entry.reading.is_full())
  claim if result is some(median) {
    any entry in @full() { entry.implied == some(median) }
  }

  claim if result is some(median) {
    2 * @full().count(entry => entry.time() < median) < @full_count
  }

  claim if result is some(median) {
    2 * @full().count(entry => entry.time() > median) <= @full_count
  }

  @median
}

// The readings are in time order.
pub fn middle_time(full: [Entry]) -> Moment? {
  if full.is_empty() { none } else { full[(full.size - 1) / 2].implied }
}

// The time that a lane is placed by. If it has none of its own, that's its earliest P time.
pub fn Lane.time(self) -> Moment { @agreed_time() else @entries[0].time() }

// How far apart the lane and a reading are placed.
pub fn Lane.time_from(self, entry: Entry) -> Duration {
  max(entry.time() - @time(), @time() - entry.time())
}

// The time that a reading implies against this lane. A P-only one needs the lane's location.
pub fn Lane.implied_time(self, entry: Entry, assumed: Assumptions) -> Moment? {
  if entry.reading.is_full() { return entry.implied }
  (try @location(assumed)).implied_time(entry.reading, try @agreed_time(), assumed)
}

// How long after the agreed time that is, or none if the reading can't be checked here.
pub fn Lane.offset(self, entry: Entry, assumed: Assumptions) -> Duration? {
  claim (result is not none)
    == if entry.reading.is_full() {
      @agreed_time() is not none
    } else {
      @location(assumed) is not none
    }

  (try @implied_time(entry, assumed)) - (try @agreed_time())
}

// The size of that offset, in microseconds.
pub fn Lane.micros_off(self, entry: Entry, assumed: Assumptions) -> Int? {
  @offset(entry, assumed)?.micros().abs()
}

// Each loose reading on the screen asks this of every lane. Without `inline`, moving the cursor
// among 10,000 lanes takes up to half as long again.
pub inline fn Lane.agrees_with(self, entry: Entry, assumed: Assumptions) -> Bool {
  claim result
    == (@implied_time(entry, assumed) is some(implied)
      and @agreed_time() is some(began)
      and micros_apart(implied, began) <= assumed.tolerance.units * 10_000)
  claim if result and not entry.reading.is_full() { @location(assumed) is not none }

  began = @agreed_time() else return false
  if entry.implied is some(implied) { return is_within(implied, began, assumed.tolerance) }

  // Most lanes are too far off in time to need any geometry.
  (travel, slack) = (entry.reading.p_time - began, assumed.tolerance.duration())
  if travel < slack * -1 or travel > location.max_travel(assumed) + slack { return false }

  @implied_time(entry, assumed) is some(implied) and is_within(implied, began, assumed.tolerance)
}

// A reading that can't be checked here neither agrees nor disagrees.
pub fn Lane.disagrees_with(self, entry: Entry, assumed: Assumptions) -> Bool {
  claim result
    == (@implied_time(entry, assumed) is some(implied)
      and @agreed_time() is some(began)
      and micros_apart(implied, began) > assumed.tolerance.units * 10_000)
  claim if result and not entry.reading.is_full() { @location(assumed) is not none }

  began = @agreed_time() else return false
  @implied_time(entry, assumed) is some(implied)
    and not is_within(implied, began, assumed.tolerance)
}

// Lanes with the same full readings have the same time and location, whatever else they hold.
pub proof fn p_only_readings_shift_nothing(first: Lane, second: Lane, assumed: Assumptions) {
  require identical(first.full(), second.full())

  claim first.agreed_time() == second.agreed_time()
  claim identical(first.location(assumed), second.location(assumed))
}

// How many of the lane's own readings are outside the tolerance.
pub fn Lane.stray_count(self, assumed: Assumptions) -> Size {
  @entries.count(entry => @disagrees_with(entry, assumed))
}

pub spec fn holds(entries: [Entry], id: Int) -> Bool {
  any entry in entries { entry.id == id }
}
