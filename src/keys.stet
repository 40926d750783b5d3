// What each key does.
import extra/term_ui as ui
import extra/tui { Key }
import ./app { App, Mode, Request, SaveRequest }
import ./board { ReadingId }
import ./cursor

const rows_in_a_page = 10

pub const help = """
  ← ↑ ↓ →  move (or h j k l), and Home, End, Page Up and Page Down
  tab      cross between a lane and the leftovers nearest it in time
  d        go to the next lane that disagrees
  space    pick up a reading, and drop it in another lane, or t to trade
  a        accept the lane that's suggested for this reading (its →)
  g        grab the reading at the top of this lane's suggestions
  x n      leave this reading over, or start a new lane with it
  s c      split this lane at its widest gap, or cut it above the cursor
  m        pick up this lane, and merge it into another or the leftovers
  u r      undo, redo
  + -      widen or narrow the tolerance
  w q e    save the bulletin, quit, export the events as CSV for a map

  A lane's time is the median of the times that its full readings imply. Its
  dots are implied times, on a line that's solid within the tolerance.
  A reading marked P has no S wave, and never sets a lane's time or location.
  It implies its P time less the travel time from that location, which is
  rough, so this check can be wrong. With no location, it's unchecked.
  """

// Two rows, for the foot of the screen.
pub table summary(mode: Mode) -> [Str; 2] {
  :browsing              => [
    "space pick up  a accept →  g grab suggested  x leave over  n new lane",
    "s split  c cut  m merge  d next mixed  u undo  w save  q quit  ? help",
  ]
  :carrying(_)           => ["← → tab choose a lane  space drop  t trade places  esc cancel", ""]
  :merging(_)            => ["← → tab choose a lane  m or space merge  esc cancel", ""]
  :confirming_quit       => ["w save and quit  y quit without saving  n stay", ""]
  :reading_help          => ["any key closes the help", ""]
  :confirming_replace(_) => ["y replace it  n leave it alone", ""]
}

// Returns a request to save or export, for the caller to carry out.
pub fn handle(edit state: App) -> Request? {
  claim if result is some(asked) {
    any press returned some(made) { made == asked }
  }

  var request: Request? = none
  ui.intercept_keys(event => {
    :key(key, :plain) = event else return false
    request = press(edit state, key)
    true
  })

  request
}

fn press(edit state: App, key: Key) -> Request? {
  // A key quits only if there's nothing to lose, or if it's her answer to the question.
  claim before ui.quit() {
    (old state).is_as_saved() or (old state.mode) is :confirming_quit and key == :char('y')
  }

  // Only her answer to the other question lets a save replace a bulletin that she hasn't seen, and
  // then just the one that the question was about.
  claim if result is some(:save(request)) and request.agreed_to is not none {
    (old state.mode) == :confirming_replace(request) and key == :char('y')
  }

  // Only `e` exports, just while she's browsing, and it changes nothing but the notice.
  claim (result is some(:export)) == ((old state.mode) is :browsing and key == :char('e'))
  claim if result is some(:export) { state.is_same_but_for_notice(old state) }

  state.notice.clear()
  match state.mode {
    :browsing if key == :char('w') => return :save(SaveRequest {})
    :browsing if key == :char('e') => return :export
    :browsing => browse(edit state, key)
    :carrying(id) => carry(edit state, key, id)
    :merging(source) => choose_merge(edit state, key, source)
    :reading_help => state.mode = :browsing
    :confirming_quit => match key {
      :char('w') => return :save(SaveRequest { then_quit: true })
      :char('y') => ui.quit()
      :char('n') | :escape => state.mode = :browsing
      else => {}
    }
    :confirming_replace(waiting) => match key {
      :char('y') => return :save(waiting)
      :char('n') | :escape => state.mode = :browsing
      else => {}
    }
  }

  none
}

fn browse(edit state: App, key: Key) {
  match key {
    :char(' ') | :enter => state.pick_up()
    :char('a') => state.accept_suggestion()
    :char('g') => state.grab_suggestion()
    :char('x') | :delete => state.leave_over()
    :char('n') => state.start_lane()
    :char('s') => state.split_at_widest_gap()
    :char('c') => state.split_at_cursor()
    :char('m') => state.pick_up_lane()
    :char('+') | :char('=') => state.change_tolerance(0.1)
    :char('-') => state.change_tolerance(-0.1)
    :char('?') => state.mode = :reading_help
    :char('u') => state.undo()
    :char('r') => state.redo()
    :char('q') => if state.has_unsaved_work() { state.mode = :confirming_quit } else { ui.quit() }
    else => navigate(edit state, key)
  }
}

fn carry(edit state: App, key: Key, id: ReadingId) {
  match key {
    :char(' ') | :enter => state.drop(id)
    :char('t') => state.trade(id)
    :escape => state.mode = :browsing
    else => navigate(edit state, key)
  }
}

fn choose_merge(edit state: App, key: Key, source: Size) {
  match key {
    :char('m') | :char(' ') | :enter => state.merge(source)
    :escape => state.mode = :browsing
    else => navigate(edit state, key)
  }
}

fn navigate(edit state: App, key: Key) {
  layout = state.layout.value
  match key {
    :up | :char('k') => state.cursor.go_down(layout, -1)
    :down | :char('j') => state.cursor.go_down(layout, 1)
    :left | :char('h') => state.cursor.go_left(layout)
    :right | :char('l') => state.cursor.go_right(layout)
    :page_up => state.cursor.go_down(layout, -rows_in_a_page)
    :page_down => state.cursor.go_down(layout, rows_in_a_page)
    :home => state.cursor = cursor.start(layout)
    :end => state.cursor.go_to_last_lane(layout)
    :tab => state.cursor.cross(layout)
    :char('d') => if not state.cursor.go_to_next_stray(layout, state.assumed) {
      state.notice = "Every lane agrees."
    }
    else => {}
  }
}
