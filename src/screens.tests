// Helpers for the tests that draw the whole screen. A Session runs the view with no terminal.
import extra/term_ui as ui
import extra/tui { Frame }
import ./app { App }
import ./assumptions { Assumptions }
import ./samples { board_from, example }
import ./view { show }

pub fn app_of(readings: Str) -> App { App.new(board_from(readings), Assumptions {}) }

pub fn frame_after(edit state: App, typed: Str, size: (Int, Int) = (80, 24)) -> Frame {
  var session = ui.Session.new(size)
  _ = session.render((edit provider) => with ui.View = edit provider { _ = show(edit state) })
  session.send_keys(typed, uses_alt: false)
  session.render((edit provider) => with ui.View = edit provider { _ = show(edit state) })
}

pub fn screen_after(typed: Str, readings: Str = example) -> Text {
  var state = app_of(readings)
  frame_after(edit state, typed).text()
}

// The words on each row of the panel that has this title, without its blank rows or its dots.
pub fn panel(screen: Str, title: Str) -> List<Text> {
  lines = screen.lines()
  at = lines[1].split_text("╮").list().find_where(it => it.starts_with("╭ {title} "))
    else panic("there's no {title} in {screen}")
  lines
    .filter(line => line.starts_with("│"))
    .map(line => line.split_text("││").list()[at].replace("│", "").words().list().join(" "))
    .filter(row => not row.is_empty() and not row.contains("━"))
}
