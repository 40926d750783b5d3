// Where to split a lane, and which of its readings then go to the new one.
import ./assumptions { Assumptions }
import ./lanes { Entry, Lane }

// The row that follows the widest gap between full readings, which is where a mixed lane most
// likely changes from one earthquake to the next.
pub fn row_after_widest_gap(lane: Lane) -> Size? {
  var widest: Size? = none
  for row in 1..lane.full_count {
    if widest is some(best) and gap_before(lane, row) <= gap_before(lane, best) { continue }
    widest = row
  }

  widest
}

fn gap_before(lane: Lane, row: Size) -> Duration {
  lane.entries[row].time() - lane.entries[row - 1].time()
}

// The readings that go to a new lane if this one is cut above `row`, in the order of their rows. A
// cut among the full readings sends each P-only one to the half that it agrees with better.
pub fn leaving_at(lane: Lane, row: Size, assumed: Assumptions) -> List<Entry> {
  require 0 < row < lane.entries.size

  if row >= lane.full_count or lane.full_count == lane.entries.size {
    return copy lane.entries[row..]
  }

  var rest = Lane.new(lane.event, lane.full()[..row])
  var parted = Lane.new(lane.event, lane.full()[row..])
  rest.remember_location(assumed)
  parted.remember_location(assumed)
  lane.full()[row..]
    + lane.entries[lane.full_count..].filter(entry => follows(entry, parted, rest, assumed))
}

fn follows(entry: Entry, parted: Lane, rest: Lane, assumed: Assumptions) -> Bool {
  // It never goes to a lane that it doesn't agree with.
  claim if result { parted.agrees_with(entry, assumed) }

  parted.agrees_with(entry, assumed)
    and not (rest.micros_off(entry, assumed) is some(staying)
      and parted.micros_off(entry, assumed) is some(going)
      and staying <= going)
}
