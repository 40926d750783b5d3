// Draws one lane, or the leftovers.
import time
import unicode
import extra/term_ui as ui
import extra/tui { Frame, Style }
import ./app { App }
import ./cursor
import ./lanes { Entry, Lane }
import ./location { Outcome }
import ./reading { Reading }
import ./wording

pub const muted = Style { dim: true }
pub const good = Style { color: :green }
pub const bad = Style { color: :red }
pub const hint = Style { color: :yellow }

const max_suggestions_shown = 3

// What a panel's border takes from each row, and from its title.
const border_columns = 2
const title_border_columns = 4

// This is enough to tell "…kqe" from "…e.2", and is what a leftover's row has on 80 columns.
const min_name_columns = 4

// Such as "03:14:07.21".
pub fn clock(moment: Moment) -> Text { Text(time.format_ms(moment)[11..22]) }

fn border(state: App, lane: Size?) -> Style {
  if state.cursor.lane == lane { return Style { color: :cyan, bold: true } }
  if state.mode is :merging(source) and lane == some(source) { hint } else { muted }
}

pub fn leftovers(state: App) {
  ui.panel(
    "Leftovers ({state.layout.leftovers.size})",
    width: :fill,
    height: :fill,
    border_style: border(state, none),
    () => {
      rows(state, none, state.cursor.nearest_leftover(state.layout.value))
    },
  )
}

pub fn event(state: App, at: Size) {
  // The location that's shown is this lane's, under the assumptions that are in force.
  claim before whereabouts(found) {
    at < state.layout.lanes.size and identical(found, state.layout.lanes[at].locate(state.assumed))
  }

  lane = state.layout.lanes[at]
  ui.with_size(
    (columns, _) => ui.panel(
      unicode.truncate_start(state.lane_name(at), columns - title_border_columns),
      width: :fill,
      height: :fill,
      border_style: border(state, at),
      () => {
        heading = lane.agreed_time().map(began => "{clock(began)}  {time.date(began)}")
        ui.label(heading else "No time without S", style: Style { bold: true })
        verdict(state, lane)
        whereabouts(lane.locate(state.assumed))
        ui.canvas(height: :fixed(1), (edit frame) => draw_spread(edit frame, state, at))
        rows(state, at, if state.cursor.lane == at { state.cursor.row } else { 0 })
        suggestions(state, at, columns - border_columns)
      },
    )
  )
}

fn verdict(state: App, lane: Lane) {
  strays = lane.stray_count(state.assumed)
  counted = lane.entries.count(entry => lane.offset(entry, state.assumed) is not none)
  if counted == 0 {
    ui.label(" ")
  } else if counted == 1 {
    ui.label("1 station, unchecked", style: muted)
  } else if strays == 0 {
    ui.label("✓ {counted} stations agree", style: good)
  } else {
    ui.label(
      "✗ {strays} of {counted} {if strays == 1 { "disagrees" } else { "disagree" }}",
      style: bad,
    )
  }
}

// Always three rows, so that the lanes line up.
fn whereabouts(outcome: Outcome) {
  ui.column(height: :fixed(3), () => match outcome {
    :located(found) => {
      ui.label(location.place_text(found.place))
      if found.second_place is some(place) {
        ui.label("or {location.place_text(place)}", style: hint)
      }

      ui.label("misfit {found.misfit.to_fixed(1)} km", style: muted)
    }
    :too_few(shortage) => {
      ui.label("No location until", style: muted)
      ui.label("3 {shortage.name} agree", style: muted)
    }
  })
}

// A dot for each implied time, on a line that's solid within the tolerance. Two earthquakes in one
// lane show as two clusters.
fn draw_spread(edit frame: Frame, state: App, at: Size) {
  lane = state.layout.lanes[at]
  reach = state.assumed.tolerance.duration()
  offsets = lane.entries.filter_map(entry => lane.offset(entry, state.assumed))
  first = min(offsets.min() else return, reach * -2)
  span = max(max(offsets.max() else return, reach * 2) - first, 1us)

  band = (
    column_of(reach * -1 - first, span, frame.columns),
    column_of(reach - first, span, frame.columns),
  )
  for column in 0..frame.columns {
    frame.put(column, 0, if band.0 <= column <= band.1 { "━" } else { "┈" }, muted)
  }

  for entry in lane.entries {
    offset = lane.offset(entry, state.assumed) else continue
    style = if lane.agrees_with(entry, state.assumed) { good } else { bad }
    frame.put(column_of(offset - first, span, frame.columns), 0, "●", style)
  }

  if state.cursor.lane == at
      and lane.offset(lane.entries[state.cursor.row], state.assumed) is some(selected) {
    frame.put(column_of(selected - first, span, frame.columns), 0, "◆", Style { color: :cyan })
  }
}

fn column_of(offset: Duration, span: Duration, columns: Size) -> Int {
  (offset.float_seconds() / span.float_seconds() * F64(columns - 1)).round()
    .to_int_clamped(0, columns)
}

// As many readings as fit, around the row `center`.
fn rows(state: App, lane: Size?, center: Size) {
  entries = cursor.entries_in(state.layout.value, lane)
  ui.with_size((columns, height) => {
    room = if entries.size > height and height > 1 { height - 1 } else { height }
    first = max(min(center - room / 2, entries.size - room), 0)
    end = min(first + room, entries.size)
    for row in first..end { reading_row(state, lane, row, entries[row], columns) }
    if room < height {
      ui.label("↑ {first}  ↓ {entries.size - end} more", style: muted)
    }
  })
}

fn kind_mark(measured: Reading) -> Str {
  if measured.is_full() { "" } else { " P" }
}

// A reading's code, and then its time: from the lane's, or else by the clock.
fn code_and_time(state: App, lane: Size?, entry: Entry) -> Text {
  // The mark goes where the padding would, so that both kinds' offsets line up.
  (code_columns, offset_columns) = if entry.reading.is_full() { (5, 7) } else { (4, 6) }
  code = "{entry.reading.station.pad_end(code_columns)}{kind_mark(entry.reading)}"
  at = lane else return "{code} {clock(entry.time())}"
  "{code} {wording.offset(state.layout.lanes[at], entry, state.assumed).pad_start(offset_columns)}"
}

// A row that ends in `link` and an event's name. Names differ at the end, so one that doesn't fit
// loses its start. If too little of it would be left, the row loses its time, and then its code.
fn row_naming(whole_start: Str, measured: Reading, link: Str, name: Str, columns: Int) -> Text {
  room = columns - unicode.display_width(link) - min(unicode.display_width(name), min_name_columns)
  start = if unicode.display_width(whole_start) <= room {
    "{whole_start}{link}"
  } else {
    mark = kind_mark(measured)
    "{unicode.truncate(measured.station, room - mark.size)}{mark}{link}"
  }

  start + unicode.truncate_start(name, columns - unicode.display_width(start))
}

fn reading_row(state: App, lane: Size?, row: Size, entry: Entry, columns: Size) {
  is_stray = lane is some(at) and state.layout.lanes[at].disagrees_with(entry, state.assumed)
  (start, mark) = (code_and_time(state, lane, entry), if is_stray { " ✗" } else { "" })
  var text = "{start}{mark}", style = if is_stray { bad } else { Style {} }
  if state.suggested_lane(entry, lane) is some(better) {
    text = row_naming(start, entry.reading, "{mark} → ", state.lane_name(better), columns)
    style = hint
  }

  if state.mode == :carrying(entry.id) {
    style = Style { color: :cyan, bold: true, underline: true }
  }

  style.reverse = state.cursor.lane == lane and state.cursor.row == row
  ui.label(text, style: style)
}

fn suggestions(state: App, at: Size, columns: Int) {
  found = state.suggested_readings(at)
  if found.is_empty() { return }

  ui.label("Suggested ({found.size})", style: muted)
  for entry in found.first_items(max_suggestions_shown) {
    start = code_and_time(state, at, entry)
    text = if state.board.homes[entry.id] is some(home) {
      row_naming(start, entry.reading, " in ", state.board.event_names[home], columns)
    } else {
      "{start} leftover"
    }

    ui.label(text, style: hint)
  }
}
