// The state of a sitting, and what the analyst can do to it. There are no ports here.
import ./assumptions { Assumptions }
import ./board { Board, EventId, ReadingId }
import ./cursor { Cursor }
import ./lanes { Entry, Layout }
import ./suggest

pub type Mode = browsing | carrying(ReadingId)

// A board to go back or forward to, and the reading to put the cursor on then.
data Version { board: Frozen<Board>, selected: ReadingId }

// The screen copies this for every key, so what's large is frozen.
pub type App {
  pub readonly board: Frozen<Board>,
  pub readonly assumed: Assumptions,
  // Always the board, arranged.
  pub readonly layout: Frozen<Layout>,
  pub cursor: Cursor,
  // What the last key did, or why it couldn't.
  pub notice: Text = "",
  pub mode: Mode = :browsing,
  past: List<Version> = [],
  future: List<Version> = [],
}

pub fn App.new(take loaded: Board, assumed: Assumptions) -> App {
  layout = lanes.arrange(loaded, assumed.ratio)
  App { board: Frozen.of(loaded), assumed, cursor: cursor.start(layout), layout: Frozen.of(layout) }
}

pub fn App.lane_name(self, lane: Size?) -> Str {
  if lane is some(at) { @board.event_names[@layout.lanes[at].event] } else { "the leftovers" }
}

// The lane that's suggested for a leftover, or for a stray of the lane `home`.
pub fn App.suggested_lane(self, entry: Entry, home: Size?) -> Size? {
  claim if result is some(at) {
    at < @layout.lanes.size
      and suggest.may_be_suggested(entry, @layout.lanes[at], @assumed.tolerance)
  }

  if home is some(at) and @layout.lanes[at].agrees_with(entry, @assumed.tolerance) { return none }
  suggest.lane_for(entry, @layout.lanes, @assumed.tolerance)
}

pub fn App.selected(self) -> read Entry? { @cursor.entry(@layout.value) }

fn App.event_of(self, lane: Size?) -> EventId? { lane.map(at => @layout.lanes[at].event) }

fn App.show_version(edit self, version: Version) {
  @layout = Frozen.of(lanes.arrange(version.board.value, @assumed.ratio))
  @board = version.board
  @cursor = cursor.find(@layout.value, version.selected)
  @mode = :browsing
}

// Every change to the board comes through here, so each can be undone.
fn App.change_to(edit self, take changed: Board, selected: ReadingId, take notice: Text) {
  @past.push(Version { board: @board, selected })
  @future.clear()
  @show_version(Version { board: Frozen.of(changed), selected })
  @notice = notice
}

pub fn App.undo(edit self) {
  version = @past.pop() else return @notice.add("There's nothing to undo.")
  @future.push(Version { board: @board, selected: version.selected })
  @show_version(version)
  @notice = "Undone."
}

pub fn App.redo(edit self) {
  version = @future.pop() else return @notice.add("There's nothing to redo.")
  @past.push(Version { board: @board, selected: version.selected })
  @show_version(version)
  @notice = "Redone."
}

fn App.move(edit self, id: ReadingId, lane: Size?, selected: ReadingId) {
  (station, name) = (Text(@board.value.station(id)), Text(@lane_name(lane)))
  if @board.homes[id] == @event_of(lane) {
    @mode = :browsing
    return @notice.add("{station} is already in {name}.")
  }

  var changed = copy @board.value
  changed.move(id, @event_of(lane)) catch _ {
    return @notice.add("{name} already has a reading from {station}.")
  }

  @change_to(changed, selected, "Moved {station} to {name}.")
}

// Moves the selected reading, and keeps the cursor behind so that she can work down a lane.
fn App.send_to(edit self, lane: Size?) {
  entry = @selected() else return
  entries = cursor.entries_in(@layout.value, @cursor.lane)
  neighbor = entries.get(@cursor.row + 1) else entries[max(@cursor.row - 1, 0)]
  @move(entry.id, lane, neighbor.id)
}

pub fn App.leave_over(edit self) { @send_to(none) }

pub fn App.accept_suggestion(edit self) {
  entry = @selected() else return
  lane = @suggested_lane(entry, @cursor.lane)
    else return @notice.add("No lane is suggested for this reading.")
  @send_to(lane)
}

// One at a time, since each reading can shift the agreed time that the next has to meet.
pub fn App.grab_suggestion(edit self) {
  at = @cursor.lane else return @notice.add("Go to an event's lane first.")
  found = suggest.readings_for(@layout.lanes[at], @layout.value, @assumed.tolerance)
  best = found.first() else return @notice.add("No reading is suggested for this lane.")
  @move(best.id, at, best.id)
}

pub fn App.pick_up(edit self) {
  if @selected() is some(entry) { @mode = :carrying(entry.id) }
}

pub fn App.drop(edit self, id: ReadingId) { @move(id, @cursor.lane, id) }

// The reading from the same station that's in the way of dropping this one at the cursor.
pub fn App.blocker(self, id: ReadingId) -> ReadingId? {
  holder = try @board.value.holder(try @event_of(@cursor.lane), @board.value.station(id))
  if holder == id { none } else { holder }
}

pub fn App.trade(edit self, id: ReadingId) {
  other = @blocker(id) else return @notice.add("There's nothing to trade with here.")
  var changed = copy @board.value
  changed.trade(id, other)
  @change_to(changed, id, "The two readings from {@board.value.station(id)} changed places.")
}
