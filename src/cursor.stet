// The analyst's place among the lanes.
import ./assumptions { Assumptions }
import ./board { ReadingId }
import ./lanes { Entry }
import ./layouts { Layout }

// `lane` is a position in `Layout.lanes`, or none for the leftovers.
pub data Cursor { lane: Size?, row: Size }

pub fn entries_in(layout: Layout, lane: Size?) -> [Entry] {
  if lane is some(at) { layout.lanes[at].entries } else { layout.leftovers }
}

pub fn start(layout: Layout) -> Cursor {
  Cursor { lane: if layout.lanes.is_empty() { none } else { 0 }, row: 0 }
}

// Where a reading is.
pub fn find(layout: Layout, id: ReadingId) -> Cursor {
  for at, lane in layout.lanes {
    if lane.entries.find_where(entry => entry.id == id) is some(row) {
      return Cursor { lane: at, row }
    }
  }

  row = layout.leftovers.find_where(entry => entry.id == id)
    else panic("every reading is somewhere")
  Cursor { lane: none, row }
}

// None only in the leftovers, when there are none.
pub fn Cursor.entry(self, layout: Layout) -> read Entry? { entries_in(layout, @lane).get(@row) }

// The cursor's lane, or from the leftovers, the lane that's nearest in time.
pub fn Cursor.nearest_lane(self, layout: Layout) -> Size? {
  if @lane is not none { return @lane }
  entry = @entry(layout) else return start(layout).lane
  layout.lanes.find_min_by(lane => lane.time_from(entry))
}

// The cursor's row in the leftovers, or from a lane, the leftover that's nearest in time.
pub fn Cursor.nearest_leftover(self, layout: Layout) -> Size {
  at = @lane else return @row
  layout.leftovers.find_min_by(entry => layout.lanes[at].time_from(entry)) else 0
}

// Goes to a row, or as near to it as the lane allows.
pub fn Cursor.go_to(edit self, layout: Layout, lane: Size?, row: Int) {
  @lane = lane
  @row = max(min(row, entries_in(layout, lane).size - 1), 0)
}

pub fn Cursor.go_down(edit self, layout: Layout, rows: Int) { @go_to(layout, @lane, @row + rows) }

// Crosses between the leftovers and the lanes, staying at about the same time.
pub fn Cursor.cross(edit self, layout: Layout) {
  if @lane is not none {
    @go_to(layout, none, @nearest_leftover(layout))
  } else if @nearest_lane(layout) is some(at) {
    @go_to(layout, at, 0)
  }
}

pub fn Cursor.go_left(edit self, layout: Layout) {
  at = @lane else return
  if at == 0 { @cross(layout) } else { @go_to(layout, at - 1, @row) }
}

pub fn Cursor.go_right(edit self, layout: Layout) {
  at = @lane else return @cross(layout)
  if at + 1 < layout.lanes.size { @go_to(layout, at + 1, @row) }
}

pub fn Cursor.go_to_last_lane(edit self, layout: Layout) {
  if not layout.lanes.is_empty() { @go_to(layout, layout.lanes.size - 1, 0) }
}

// Goes to the first stray of the next lane that has one, and on from the last lane to the first.
// Returns false if every lane agrees.
pub fn Cursor.go_to_next_stray(edit self, layout: Layout, assumed: Assumptions) -> Bool {
  next = if @lane is some(at) { at + 1 } else { 0 }
  for step in 0..layout.lanes.size {
    at = (next + step) % layout.lanes.size
    lane = layout.lanes[at]
    if lane.entries.find_where(entry => lane.disagrees_with(entry, assumed)) is some(row) {
      @go_to(layout, at, row)
      return true
    }
  }

  false
}
