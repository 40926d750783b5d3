// A board as the analyst sees it: lanes of readings in time order, each with its agreed time.
import ./assumptions { Assumptions, Tolerance }
import ./board { Board, EventId, ReadingId }
import ./location { Location }
import ./reading { Reading, SpeedRatio }

// `implied` is the time that the reading implies by itself, which a P-only one doesn't.
pub data Entry { id: ReadingId, reading: Reading, implied: Moment? }
  where (implied is not none) == reading.is_full()

// The time that a reading is listed by.
pub fn Entry.time(self) -> Moment { @implied else @reading.p_time }

// What a search for a lane's location found, under these assumptions.
data Search { assumed: Assumptions, found: Location? }

// The full readings come first, and then the P-only ones.
pub type Lane {
  pub readonly event: EventId,
  pub readonly entries: List<Entry>,
  pub readonly full_count: Size,
  // It's kept here, as every lane is asked for it many times for each key.
  median: Moment?,
  // A search is too slow to repeat for each P-only reading.
  remembered: Frozen<Search>? = none,
}
  claim @entries.size > 0 and @full_count <= @entries.size
  claim every row, entry in @entries { entry.reading.is_full() == (row < @full_count) }
  claim is_in_time_order(@entries)
  claim @median == middle_time(@entries[..@full_count])
  claim if @remembered is some(search) {
    identical(search.found, location.locate(@entries[..@full_count], search.assumed))
  }

// Events that have no readings have no lane. The others are in the order of their times.
pub data Layout { leftovers: List<Entry>, lanes: List<Lane> }

spec fn is_in_time_order(entries: [Entry]) -> Bool {
  every i in 0..entries.size {
    every j in i..entries.size {
      if entries[i].reading.is_full() == entries[j].reading.is_full() {
        entries[i].time() <= entries[j].time()
      }
    }
  }
}

pub spec fn micros_apart(first: Moment, second: Moment) -> Int {
  (first.micros() - second.micros()).abs()
}

pub fn is_within(first: Moment, second: Moment, tolerance: Tolerance) -> Bool {
  claim result == (micros_apart(first, second) <= tolerance.units * 10_000)

  limit = tolerance.duration()
  first - second <= limit and second - first <= limit
}

// True for a full reading whose implied time is within the tolerance of this one.
pub fn Entry.implies_about(self, began: Moment, tolerance: Tolerance) -> Bool {
  @implied is some(implied) and is_within(implied, began, tolerance)
}

fn Lane.new(event: EventId, take entries: List<Entry>) -> Lane {
  require entries.size > 0

  claim result.event == event and is_permutation(result.entries, old entries)

  entries.sort_by(entry => (not entry.reading.is_full(), entry.time()))
  full_count = entries.find_where(entry => not entry.reading.is_full()) else entries.size
  median = middle_time(entries[..full_count])
  Lane { event, entries, full_count, median }
}

pub fn Lane.full(self) -> [Entry] { @entries[..@full_count] }

// The median of the full readings' implied times, which a few strays can't drag away. Of two middle
// times it's the earlier, because halfway between two earthquakes is the time of neither.
pub fn Lane.agreed_time(self) -> Moment? {
  claim (result is not none) == @entries.any(entry => entry.reading.is_full())
  claim if result is some(median) {
    any entry in @full() { entry.implied == some(median) }
  }

  claim if result is some(median) {
    2 * @full().count(entry => entry.time() < median) < @full_count
  }

  claim if result is some(median) {
    2 * @full().count(entry => entry.time() > median) <= @full_count
  }

  @median
}

// The readings are in time order.
pub fn middle_time(full: [Entry]) -> Moment? {
  if full.is_empty() { none } else { full[(full.size - 1) / 2].implied }
}

// The time that a lane is placed by. If it has none of its own, that's its earliest P time.
pub fn Lane.time(self) -> Moment { @agreed_time() else @entries[0].time() }

// How far apart the lane and a reading are placed.
pub fn Lane.time_from(self, entry: Entry) -> Duration {
  max(entry.time() - @time(), @time() - entry.time())
}

pub fn Lane.location(self, assumed: Assumptions) -> Location? {
  // There's a location just when full readings from three stations, at three sites, agree.
  claim (result is not none) == location.has_three_agreeing(@full(), assumed)

  // It's what a fresh search would find, and that's given only the full readings.
  claim identical(result, location.locate(@full(), assumed))

  if @remembered is some(search) and search.assumed == assumed { return search.found }
  location.locate(@full(), assumed)
}

// `earlier` is this lane as it was before a change, which may have left its location alone.
fn Lane.remember_location(edit self, assumed: Assumptions, earlier: read Lane? = none) {
  found = if earlier is some(lane)
      and lane.remembered is some(search)
      and location.is_located_alike(lane.full(), search.assumed, @full(), assumed) {
    search.found
  } else {
    @location(assumed)
  }

  @remembered = Frozen.of(Search { assumed, found })
}

// The time that a reading implies against this lane. A P-only one needs the lane's location.
pub fn Lane.implied_time(self, entry: Entry, assumed: Assumptions) -> Moment? {
  if entry.reading.is_full() { return entry.implied }
  (try @location(assumed)).implied_time(entry.reading, try @agreed_time(), assumed)
}

// How long after the agreed time that is, or none if the reading can't be checked here.
pub fn Lane.offset(self, entry: Entry, assumed: Assumptions) -> Duration? {
  claim (result is not none)
    == if entry.reading.is_full() {
      @agreed_time() is not none
    } else {
      @location(assumed) is not none
    }

  (try @implied_time(entry, assumed)) - (try @agreed_time())
}

// The size of that offset, in microseconds.
pub fn Lane.micros_off(self, entry: Entry, assumed: Assumptions) -> Int? {
  @offset(entry, assumed)?.micros().abs()
}

pub inline fn Lane.agrees_with(self, entry: Entry, assumed: Assumptions) -> Bool {
  claim result
    == (@implied_time(entry, assumed) is some(implied)
      and @agreed_time() is some(began)
      and micros_apart(implied, began) <= assumed.tolerance.units * 10_000)
  claim if result and not entry.reading.is_full() { @location(assumed) is not none }

  began = @agreed_time() else return false
  if entry.implied is some(implied) { return is_within(implied, began, assumed.tolerance) }

  // Most lanes are too far off in time to need any geometry.
  (travel, slack) = (entry.reading.p_time - began, assumed.tolerance.duration())
  if travel < slack * -1 or travel > location.max_travel(assumed) + slack { return false }

  @implied_time(entry, assumed) is some(implied) and is_within(implied, began, assumed.tolerance)
}

// A reading that can't be checked here neither agrees nor disagrees.
pub fn Lane.disagrees_with(self, entry: Entry, assumed: Assumptions) -> Bool {
  claim result
    == (@implied_time(entry, assumed) is some(implied)
      and @agreed_time() is some(began)
      and micros_apart(implied, began) > assumed.tolerance.units * 10_000)
  claim if result and not entry.reading.is_full() { @location(assumed) is not none }

  began = @agreed_time() else return false
  @implied_time(entry, assumed) is some(implied)
    and not is_within(implied, began, assumed.tolerance)
}

// Lanes with the same full readings have the same time and location, whatever else they hold.
pub proof fn p_only_readings_shift_nothing(first: Lane, second: Lane, assumed: Assumptions) {
  require identical(first.full(), second.full())

  claim first.agreed_time() == second.agreed_time()
  claim identical(first.location(assumed), second.location(assumed))
}

// How many of the lane's own readings are outside the tolerance.
pub fn Lane.stray_count(self, assumed: Assumptions) -> Size {
  @entries.count(entry => @disagrees_with(entry, assumed))
}

// The row that follows the widest gap between full readings, which is where a mixed lane most
// likely changes from one earthquake to the next.
pub fn Lane.row_after_widest_gap(self) -> Size? {
  var widest: Size? = none
  for row in 1..@full_count {
    if widest is some(best) and @gap_before(row) <= @gap_before(best) { continue }
    widest = row
  }

  widest
}

fn Lane.gap_before(self, row: Size) -> Duration { @entries[row].time() - @entries[row - 1].time() }

// The readings that go to a new lane if this one is cut above `row`, in the order of their rows. A
// cut among the full readings sends each P-only one to the half that it agrees with better.
pub fn Lane.leaving_at(self, row: Size, assumed: Assumptions) -> List<Entry> {
  require 0 < row < @entries.size

  if row >= @full_count or @full_count == @entries.size { return copy @entries[row..] }

  var rest = Lane.new(@event, @full()[..row]), parted = Lane.new(@event, @full()[row..])
  rest.remember_location(assumed)
  parted.remember_location(assumed)
  @full()[row..] + @entries[@full_count..].filter(entry => follows(entry, parted, rest, assumed))
}

fn follows(entry: Entry, parted: Lane, rest: Lane, assumed: Assumptions) -> Bool {
  // It never goes to a lane that it doesn't agree with.
  claim if result { parted.agrees_with(entry, assumed) }

  parted.agrees_with(entry, assumed)
    and not (rest.micros_off(entry, assumed) is some(staying)
      and parted.micros_off(entry, assumed) is some(going)
      and staying <= going)
}

// True if the entry is one of the board's readings, unaltered, which has this home.
spec fn is_true_to(entry: Entry, current: Board, ratio: SpeedRatio, home: EventId?) -> Bool {
  entry.id < current.homes.size
    and current.homes[entry.id] == home
    and identical(entry.reading, current.readings.value[entry.id])
    and entry.implied == entry.reading.implied_time(ratio)
}

pub spec fn Layout.is_true_to(self, current: Board, ratio: SpeedRatio) -> Bool {
  every entry in @leftovers { is_true_to(entry, current, ratio, none) } and every lane in @lanes {
    every entry in lane.entries { is_true_to(entry, current, ratio, lane.event) }
  }
}

pub spec fn holds(entries: [Entry], id: Int) -> Bool {
  any entry in entries { entry.id == id }
}

pub fn arrange(current: Board, ratio: SpeedRatio) -> Layout {
  // No reading is left out, and none is anywhere but in its own lane.
  claim every id, home in current.homes {
    if home is none {
      holds(result.leftovers, id)
    } else {
      any lane in result.lanes { holds(lane.entries, id) }
    }
  }

  claim result.is_true_to(current, ratio)

  // No event has two lanes, and no reading is listed twice.
  claim result.lanes.all_distinct(lane => lane.event)
  claim result.leftovers.all_distinct(entry => entry.id)
  claim every lane in result.lanes { lane.entries.all_distinct(entry => entry.id) }

  // No lane shows two readings from one station.
  claim every lane in result.lanes { lane.entries.all_distinct(entry => entry.reading.station) }

  var leftovers = List<Entry>(), groups = List.filled(current.event_names.size, List<Entry>())
  for id, home in current.homes {
    invariant every done in 0..id {
      if current.homes[done] is some(event) {
        holds(groups[event], done)
      } else {
        holds(leftovers, done)
      }
    }

    invariant every event, group in groups {
      every entry in group { is_true_to(entry, current, ratio, event) }
    }

    invariant every group in groups {
      every entry in group { entry.id < id }
    }

    invariant every group in groups { group.all_distinct(entry => entry.id) }

    placed = current.readings.value[id]
    entry = Entry { id, reading: placed, implied: placed.implied_time(ratio) }
    if home is some(event) { groups[event].push(entry) } else { leftovers.push(entry) }
  }

  var lanes = List<Lane>()
  for event, group in take groups {
    invariant every id, home in current.homes {
      if home is some(done) and done < event {
        any lane in lanes { holds(lane.entries, id) }
      }
    }

    invariant every lane in lanes { lane.event < event }
    invariant lanes.all_distinct(lane => lane.event)
    invariant every lane in lanes { lane.entries.all_distinct(entry => entry.id) }

    if not group.is_empty() { lanes.push(Lane.new(event, group)) }
  }

  leftovers.sort_by(entry => entry.time())
  lanes.sort_by(lane => lane.time())
  Layout { leftovers, lanes }
}

// The two differ in nothing but the locations that their lanes remember.
pub spec fn Layout.is_like(self, other: Layout) -> Bool {
  identical(@leftovers, other.leftovers)
    and @lanes.size == other.lanes.size
    and every at, lane in @lanes {
      lane.event == other.lanes[at].event and identical(lane.entries, other.lanes[at].entries)
    }
}

// Arranges a board, ready to check P-only readings against every lane. If it has none, a lane's
// location is only looked for when it's shown. `earlier` is the lanes before the latest change.
pub fn lay_out(current: Board, assumed: Assumptions, earlier: [Lane] = []) -> Layout {
  claim result.is_like(arrange(current, assumed.ratio))
  claim result.is_true_to(current, assumed.ratio)

  var layout = arrange(current, assumed.ratio)
  if not current.has_p_only() { return layout }

  var positions = Map<EventId, Size>()
  for at, lane in earlier { positions[lane.event] = at }
  for edit lane in layout.lanes {
    lane.remember_location(
      assumed,
      if positions.get(lane.event) is some(at) { earlier.get(at) } else { none },
    )
  }

  layout
}

// How many lanes have a stray.
pub fn Layout.mixed_count(self, assumed: Assumptions) -> Size {
  @lanes.count(lane => lane.entries.any(entry => lane.disagrees_with(entry, assumed)))
}

// Such as "3 events, 1 leftover".
pub fn Layout.totals_text(self) -> Text {
  "{@lanes.size.with_noun("event", "events")}, {@leftovers.size.with_noun("leftover", "leftovers")}"
}

// How far a reading is from the agreed time, such as "+0.31s". It's rounded away from zero, so a
// stray never looks as if it were within the tolerance.
pub fn Lane.offset_text(self, entry: Entry, assumed: Assumptions) -> Text {
  micros = @offset(entry, assumed)?.micros() else return "unchecked"
  hundredths = micros.abs().ceil_div(10_000)
  "{if micros < 0 { "-" } else { "+" }}{hundredths / 100}.{(hundredths % 100).zero_pad(2)}s"
}
