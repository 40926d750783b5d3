// The state of a sitting, and what the analyst can do to it. There are no ports here.
import ./assumptions { Assumptions, Seconds, Tolerance }
import ./board { Board, EventId, ReadingId }
import ./cursor { Cursor }
import ./lanes { Entry, Lane }
import ./layouts { Layout }
import ./reading { Reading }
import ./splitting
import ./suggest

pub type Mode =
  | browsing
  | carrying(ReadingId)
  | merging(Size)  // this lane, into the one at the cursor
  | reading_help
  | confirming_quit
  | confirming_replace(SaveRequest)  // the one that a yes would make

// What a key can ask to have written.
pub type Request = save(SaveRequest) | export

// `agreed_to` is what the file held when she was asked whether to replace it.
pub data SaveRequest { then_quit: Bool = false, agreed_to: Frozen<List<u8>>? = none }

// A board to go back or forward to, and the reading to put the cursor on then.
data Version { board: Frozen<Board>, selected: ReadingId }

// The screen copies this for every key, so what's large is frozen.
pub type App {
  pub readonly board: Frozen<Board>,
  pub readonly assumed: Assumptions,
  pub readonly layout: Frozen<Layout>,
  // This is too slow to work out for every key.
  pub readonly mixed_count: Size,
  pub cursor: Cursor,
  // What the last key did, or why it couldn't.
  pub notice: Text = "",
  pub mode: Mode = :browsing,
  // The work as it was when it was last loaded or saved.
  pub readonly saved_board: Frozen<Board>,
  pub readonly saved_assumed: Assumptions,
  past: List<Version> = [],
  future: List<Version> = [],
}
  // The lanes on the screen are never out of date.
  claim @layout.value.is_like(layouts.group_by_event(@board.value, @assumed.ratio))
  claim @layout.value.is_true_to(@board.value, @assumed.ratio)
  claim @mixed_count == @layout.value.mixed_count(@assumed)
  // Every version of the board has the readings that were loaded, so undo can't lose one either.
  claim every method { identical(@board.readings, old @board.readings) }
  claim identical(@saved_board.readings, @board.readings)
  claim every version in @past { identical(version.board.readings, @board.readings) }
  claim every version in @future { identical(version.board.readings, @board.readings) }
  // Nothing else makes work count as saved.
  claim every method except [mark_saved] {
    identical(@saved_board, old @saved_board) and @saved_assumed == old @saved_assumed
  }

// The layout from before the latest change, parts of which may still hold.
type Earlier =
  | nothing
  | other_grouping(Frozen<Layout>)  // readings have moved since
  | same_grouping(Frozen<Layout>)   // only the tolerance has changed

// The layout to show for a board, and how many of its lanes are mixed.
fn checked_layout(
  current: Board,
  assumed: Assumptions,
  earlier: Earlier,
) -> (Frozen<Layout>, Size) {
  proved require if earlier is :same_grouping(shown) {
    shown.value.is_like(layouts.group_by_event(current, assumed.ratio))
      and shown.value.is_true_to(current, assumed.ratio)
  }

  claim result.0.value.is_like(layouts.group_by_event(current, assumed.ratio))
  claim result.0.value.is_true_to(current, assumed.ratio)
  claim result.1 == result.0.value.mixed_count(assumed)

  layout = match earlier {
    :same_grouping(shown) if not shown.value.remembers_locations() => shown
    :same_grouping(shown) | :other_grouping(shown) =>
      Frozen.of(layouts.group_and_locate(current, assumed, shown.lanes))
    :nothing => Frozen.of(layouts.group_and_locate(current, assumed))
  }

  (layout, layout.value.mixed_count(assumed))
}

// `recorded` is what the loaded file says was assumed, if it says.
pub fn App.new(take loaded: Board, assumed: Assumptions, recorded: Assumptions? = none) -> App {
  claim identical(result.board.value, old loaded) and result.assumed == assumed
  claim identical(result.saved_board.value, old loaded)
  claim result.saved_assumed == (recorded else assumed)

  (layout, mixed_count) = checked_layout(loaded, assumed, :nothing)
  first = Frozen.of(loaded)
  App {
    board: first,
    assumed,
    cursor: cursor.start(layout.value),
    layout,
    mixed_count,
    saved_board: first,
    saved_assumed: recorded else assumed,
  }
}

// Nothing that a bulletin is made from has changed since it was last loaded or saved.
pub spec fn App.is_as_saved(self) -> Bool {
  identical(@board.value, @saved_board.value) and identical(@assumed, @saved_assumed)
}

pub fn App.has_unsaved_work(self) -> Bool {
  claim result == not @is_as_saved()

  @board.homes != @saved_board.homes
    or @board.event_names != @saved_board.event_names
    or @assumed != @saved_assumed
}

// The lanes, what counts as saved and what can be undone or redone are all as they were.
pub spec fn App.is_same_but_for_notice(self, earlier: App) -> Bool {
  identical(self, App { ..earlier, notice: @notice })
}

pub fn App.mark_saved(edit self) {
  claim identical(@board, old @board) and @assumed == old @assumed and @is_as_saved()

  @saved_board = @board
  @saved_assumed = @assumed
}

pub fn App.lane_name(self, lane: Size?) -> Str {
  if lane is some(at) { @board.event_names[@layout.lanes[at].event] } else { "the leftovers" }
}

// The lane that's suggested for a leftover, or for a reading that doesn't agree with its `home`.
pub fn App.suggested_lane(self, entry: Entry, home: Size?) -> Size? {
  claim if result is some(at) {
    at < @layout.lanes.size and suggest.may_be_suggested(entry, @layout.lanes[at], @assumed)
  }

  claim if result is none and home is none {
    every lane in @layout.lanes { not suggest.may_be_suggested(entry, lane, @assumed) }
  }

  if home is some(at) and @layout.lanes[at].agrees_with(entry, @assumed) { return none }
  suggest.lane_for(entry, @layout.lanes, @assumed)
}

// The leftovers, strays and unchecked readings that are suggested for a lane, nearest first.
pub fn App.suggested_readings(self, at: Size) -> List<Entry> {
  require at < @layout.lanes.size

  claim every entry in result { suggest.may_be_suggested(entry, @layout.lanes[at], @assumed) }

  claim every entry in result { suggest.is_unplaced(entry, @layout.value, @assumed) }

  claim every entry in @layout.leftovers {
    if suggest.may_be_suggested(entry, @layout.lanes[at], @assumed) {
      lanes.holds(result, entry.id)
    }
  }

  claim every home in @layout.lanes {
    every entry in home.entries {
      if suggest.is_loose(entry, home, @assumed)
          and suggest.may_be_suggested(entry, @layout.lanes[at], @assumed) {
        lanes.holds(result, entry.id)
      }
    }
  }

  suggest.readings_for(@layout.lanes[at], @layout.value, @assumed)
}

pub fn App.selected(self) -> read Entry? { @cursor.entry(@layout.value) }

fn App.event_of(self, lane: Size?) -> EventId? { lane.map(at => @layout.lanes[at].event) }

// The cursor's lane. In the leftovers there's none, and she's told to go to one.
fn App.lane_to_act_on(edit self) -> Size? {
  claim @is_same_but_for_notice(old self)

  if @cursor.lane is none { @notice.add("Go to an event's lane first.") }
  @cursor.lane
}

fn App.show_version(edit self, version: Version) {
  proved require identical(version.board.readings, @board.readings)

  (@layout, @mixed_count) = checked_layout(version.board.value, @assumed, :other_grouping(@layout))
  @board = version.board
  @cursor = cursor.find(@layout.value, version.selected)
  @mode = :browsing
}

// Every change to the board comes through here, so each can be undone.
fn App.change_to(edit self, take changed: Board, selected: ReadingId, take notice: Text) {
  proved require identical(changed.readings, @board.readings)

  @past.push(Version { board: @board, selected })
  @future.clear()
  @show_version(Version { board: Frozen.of(changed), selected })
  @notice = notice
}

pub fn App.undo(edit self) {
  version = @past.pop() else return @notice.add("There's nothing to undo.")
  @future.push(Version { board: @board, selected: version.selected })
  @show_version(version)
  @notice = "Undone."
}

pub fn App.redo(edit self) {
  version = @future.pop() else return @notice.add("There's nothing to redo.")
  @past.push(Version { board: @board, selected: version.selected })
  @show_version(version)
  @notice = "Redone."
}

// Since `earlier`, no reading has moved, or else just this one, to this lane or the leftovers.
spec fn App.moved_only(self, earlier: App, id: Int, lane: Size?) -> Bool {
  @board.homes.size == earlier.board.homes.size and every other, home in @board.homes {
    home == earlier.board.homes[other]
      or other == id
        and if lane is some(at) {
          at < earlier.layout.lanes.size and home == some(earlier.layout.lanes[at].event)
        } else {
          home is none
        }
  }
}

fn App.move(edit self, id: ReadingId, lane: Size?, selected: ReadingId) {
  claim @moved_only(old self, id, lane)

  (station, name) = (Text(@board.value.station(id)), Text(@lane_name(lane)))
  if @board.homes[id] == @event_of(lane) {
    @mode = :browsing
    return @notice.add("{station} is already in {name}.")
  }

  var changed = copy @board.value
  changed.move(id, @event_of(lane)) catch _ {
    return @notice.add("{name} already has a reading from {station}.")
  }

  @change_to(changed, selected, "Moved {station} to {name}.")
}

// Moves the selected reading, and keeps the cursor behind so that she can work down a lane.
fn App.send_to(edit self, lane: Size?) {
  claim if (old self).selected() is some(entry) {
    @moved_only(old self, entry.id, lane)
  } else {
    identical(@board, old @board)
  }

  entry = @selected() else return
  entries = cursor.entries_in(@layout.value, @cursor.lane)
  neighbor = entries.get(@cursor.row + 1) else entries[max(@cursor.row - 1, 0)]
  @move(entry.id, lane, neighbor.id)
}

pub fn App.leave_over(edit self) { @send_to(none) }

// The time that a reading implies, by itself or else from the lane's location, is within the
// tolerance of the lane's.
spec fn is_within_tolerance(measured: Reading, lane: Lane, assumed: Assumptions) -> Bool {
  began = lane.agreed_time() else return false
  limit = assumed.tolerance.units * 10_000
  if measured.implied_time(assumed.ratio) is some(implied) {
    lanes.micros_apart(implied, began) <= limit
  } else {
    lane.location(assumed) is some(found)
      and lanes.micros_apart(found.implied_time(measured, began, assumed), began) <= limit
  }
}

// Each reading that has moved since `earlier` went to a lane whose time was within the tolerance of
// its own. This is worked out from the board's readings, and not from what was suggested.
spec fn App.moved_within_tolerance(self, earlier: App) -> Bool {
  @board.homes.size == earlier.board.homes.size and every id, home in @board.homes {
    home == earlier.board.homes[id] or any lane in earlier.layout.lanes {
      home == some(lane.event)
        and is_within_tolerance(earlier.board.readings.value[id], lane, earlier.assumed)
    }
  }
}

pub fn App.accept_suggestion(edit self) {
  claim @moved_within_tolerance(old self)

  entry = @selected() else return
  lane = @suggested_lane(entry, @cursor.lane)
    else return @notice.add("No lane is suggested for this reading.")
  @send_to(lane)
}

// One at a time, since each reading can shift the agreed time that the next has to meet.
pub fn App.grab_suggestion(edit self) {
  claim @moved_within_tolerance(old self)

  at = @lane_to_act_on() else return
  found = @suggested_readings(at)
  best = found.first() else return @notice.add("No reading is suggested for this lane.")
  @move(best.id, at, best.id)
}

pub fn App.pick_up(edit self) {
  if @selected() is some(entry) { @mode = :carrying(entry.id) }
}

pub fn App.drop(edit self, id: ReadingId) { @move(id, @cursor.lane, id) }

// The reading from the same station that's in the way of dropping this one at the cursor.
pub fn App.blocker(self, id: ReadingId) -> ReadingId? {
  holder = try @board.value.holder(try @event_of(@cursor.lane), @board.value.station(id))
  if holder == id { none } else { holder }
}

pub fn App.trade(edit self, id: ReadingId) {
  other = @blocker(id) else return @notice.add("There's nothing to trade with here.")
  var changed = copy @board.value
  changed.trade(id, other)
  @change_to(changed, id, "The two readings from {@board.value.station(id)} changed places.")
}

pub fn App.start_lane(edit self) {
  entry = @selected() else return
  if @cursor.lane is some(at) and @layout.lanes[at].entries.size == 1 {
    return @notice.add("This reading already has a lane to itself.")
  }

  var changed = copy @board.value
  event = changed.add_event("new")
  changed.move(entry.id, event) catch _ { panic("a new event has no stations") }
  notice = "Started {changed.event_names[event]} with {entry.reading.station}."
  @change_to(changed, entry.id, notice)
}

// Cuts a lane above `row`, whose reading goes to the new lane and takes the cursor with it.
fn App.split_at(edit self, at: Size, row: Size) {
  lane = @layout.lanes[at]
  leaving = splitting.leaving_at(lane, row, @assumed).map(entry => entry.id)
  var changed = copy @board.value
  event = changed.split(lane.event, Set.of(leaving))
  notice = "Split {leaving.size.with_noun("reading")} off {@lane_name(at)}, as {changed.event_names[event]}."
  @change_to(changed, leaving[0], notice)
}

pub fn App.split_at_widest_gap(edit self) {
  at = @lane_to_act_on() else return
  if @layout.lanes[at].entries.size == 1 { return @notice.add("One reading can't be split.") }

  row = splitting.row_after_widest_gap(@layout.lanes[at])
    else return @notice.add("It takes two readings with an S time to find a gap.")
  @split_at(at, row)
}

pub fn App.split_at_cursor(edit self) {
  at = @lane_to_act_on() else return
  if @cursor.row == 0 {
    return @notice.add("The cut goes above the cursor, so move down first.")
  }

  @split_at(at, @cursor.row)
}

pub fn App.pick_up_lane(edit self) {
  at = @lane_to_act_on() else return
  @mode = :merging(at)
}

// The board as it would be if this lane joined another, or the leftovers, at the cursor. Also
// returns how many readings that would add to the leftovers.
pub fn App.merged(self, source: Size) -> (Board, Size) {
  require @cursor.lane != some(source)

  claim identical(result.0.readings, @board.readings)

  event = @layout.lanes[source].event
  var changed = copy @board.value
  if @event_of(@cursor.lane) is some(target) {
    changed.merge(event, target)
  } else {
    changed.merge_into_leftovers(event)
  }

  // Some may be the other lane's, whose P-only readings give way to full ones.
  left_over = changed.homes.count(home => home is none) - @layout.leftovers.size
  (changed, left_over)
}

pub fn App.merge(edit self, source: Size) {
  if @cursor.lane == some(source) { return @notice.add("Choose another lane to merge into.") }

  (changed, left_over) = @merged(source)
  var notice = "Merged {@lane_name(source)} into {@lane_name(@cursor.lane)}."
  if @cursor.lane is not none and left_over > 0 {
    notice.add(" Left over {left_over.with_noun("reading")} whose station was taken.")
  }

  // If the cursor has no reading, it's in the empty leftovers, where the lane's readings are going.
  var selected = @selected()?.id else @layout.lanes[source].entries[0].id

  // It stays in the merged lane, even if its own reading gives way.
  if @event_of(@cursor.lane) is some(target) {
    selected =
      changed.holder(target, changed.station(selected)) else panic("a merge keeps every station")
  }

  @change_to(changed, selected, notice)
}

pub fn App.change_tolerance(edit self, step: Seconds) {
  @assumed.tolerance = Tolerance.of(@assumed.tolerance + step)
    else return @notice.add("The tolerance can't go any further.")
  (@layout, @mixed_count) = checked_layout(@board.value, @assumed, :same_grouping(@layout))
}
