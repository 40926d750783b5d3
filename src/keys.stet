// What each key does.
import extra/term_ui as ui
import extra/tui { Key }
import ./app { App }
import ./cursor

const rows_in_a_page = 10

pub const summary: [Str] = ["arrows move  tab leftovers  d next mixed lane  q quit"]

pub fn handle(edit state: App) {
  ui.intercept_keys(event => {
    :key(key, :plain) = event else return false
    state.notice.clear()
    browse(edit state, key)
    true
  })
}

fn browse(edit state: App, key: Key) {
  match key {
    :char('q') => ui.quit()
    else => navigate(edit state, key)
  }
}

fn navigate(edit state: App, key: Key) {
  layout = state.layout.value
  match key {
    :up | :char('k') => state.cursor.go_down(layout, -1)
    :down | :char('j') => state.cursor.go_down(layout, 1)
    :left | :char('h') => state.cursor.go_left(layout)
    :right | :char('l') => state.cursor.go_right(layout)
    :page_up => state.cursor.go_down(layout, -rows_in_a_page)
    :page_down => state.cursor.go_down(layout, rows_in_a_page)
    :home => state.cursor = cursor.start(layout)
    :end => state.cursor.go_to_last_lane(layout)
    :tab => state.cursor.cross(layout)
    :char('d') => if not state.cursor.go_to_next_stray(layout, state.assumed.tolerance) {
      state.notice = "Every lane agrees."
    }
    else => {}
  }
}
