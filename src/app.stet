// The state of a sitting, and what the analyst can do to it. There are no ports here.
import ./assumptions { Assumptions }
import ./board { Board }
import ./cursor { Cursor }
import ./lanes { Entry, Layout }
import ./suggest

// The screen copies this for every key, so what's large is frozen.
pub type App {
  pub readonly board: Frozen<Board>,
  pub readonly assumed: Assumptions,
  // Always the board, arranged.
  pub readonly layout: Frozen<Layout>,
  pub cursor: Cursor,
  // What the last key did, or why it couldn't.
  pub notice: Text = "",
}

pub fn App.new(take loaded: Board, assumed: Assumptions) -> App {
  layout = lanes.arrange(loaded, assumed.ratio)
  App { board: Frozen.of(loaded), assumed, cursor: cursor.start(layout), layout: Frozen.of(layout) }
}

pub fn App.lane_name(self, lane: Size?) -> Str {
  if lane is some(at) { @board.event_names[@layout.lanes[at].event] } else { "the leftovers" }
}

// The lane that's suggested for a leftover, or for a stray of the lane `home`.
pub fn App.suggested_lane(self, entry: Entry, home: Size?) -> Size? {
  claim if result is some(at) {
    at < @layout.lanes.size
      and suggest.may_be_suggested(entry, @layout.lanes[at], @assumed.tolerance)
  }

  if home is some(at) and @layout.lanes[at].agrees_with(entry, @assumed.tolerance) { return none }
  suggest.lane_for(entry, @layout.lanes, @assumed.tolerance)
}
