// The whole screen: a title, the lanes, and a few lines about the selected reading and the keys.
import bytes { Bytes }
import time
import extra/term_ui as ui
import extra/tui { Style }
import ./app { App, Request }
import ./board { ReadingId }
import ./cursor
import ./keys
import ./lane_view { bad, clock, good, hint, muted }
import ./location
import ./wording

const min_lane_width = 26
const question = Style { color: :yellow, bold: true, reverse: true }

// The leftmost lane on the screen.
type Scroll { first: Size = 0 }
Scroll is Bytes

// Returns a request to save or export, for the caller to carry out.
pub fn show(edit state: App) -> Request? {
  claim last keys.handle returned asked and asked == result

  title(state)
  ui.with_size((columns, _) => {
    if state.mode is :reading_help {
      ui.panel("Keys", height: :fill, () => ui.text(keys.help))
    } else {
      lanes_side_by_side(state, columns)
    }
  })

  match state.mode {
    :browsing => details(state)
    :reading_help => {}  // The help needs this row too.
    :carrying(id) => drop_preview(state, id)
    :merging(source) => merge_preview(state, source)
    :confirming_quit => ui.label(" Your changes aren't saved. Quit anyway?", style: question)
    :confirming_replace(_) => ui.label(
      " The file holds a bulletin that you haven't seen here. Replace it?",
      style: question,
    )
  }

  // A long notice wraps, and an empty one still has its row.
  ui.text(notice(state) else " ", style: hint)
  for line in keys.summary(state.mode) { ui.label(line, style: muted) }
  keys.handle(edit state)
}

fn title(state: App) {
  lanes = state.layout.lanes
  var parts: List<Text> = [
    wording.totals(state.layout.value),
    "{state.mixed_count} mixed",
    "tolerance {state.assumed.tolerance}s",
  ]
  if state.has_unsaved_work() { parts.push("unsaved") }
  if state.cursor.lane is some(at) { parts.push("lane {at + 1}/{lanes.size}") }
  ui.label(" {parts.join(" │ ")}", style: Style { bold: true })
}

// The leftovers stay at the left, and the lanes scroll as little as keeps the cursor's in view.
fn lanes_side_by_side(state: App, columns: Size) {
  count = state.layout.lanes.size
  shown = min(max(columns / min_lane_width - 1, 1), count)
  ui.with_state(
    "scroll",
    "lanes",
    Scroll {},
    bytes.try_decode<Scroll>,
    bytes.encode_to<Scroll>,
    (edit scroll) => {
      if state.cursor.nearest_lane(state.layout.value) is some(at) {
        scroll.first = min(max(min(scroll.first, at), at + 1 - shown), count - shown)
      }

      ui.row(height: :fill, () => {
        lane_view.leftovers(state)
        for at in scroll.first..scroll.first + shown { lane_view.event(state, at) }
      })
    },
  )
}

fn details(state: App) {
  entry = state.cursor.entry(state.layout.value) else return ui.label("There are no leftovers.")
  measured = entry.reading
  s_wave = measured.gap().map(gap => "S +{gap.float_seconds().to_fixed(2)}s") else "no S"
  arrivals = "{measured.station}  P {clock(measured.p_time)}  {s_wave}"
  checked = if state.cursor.lane is some(at) {
    state.layout.lanes[at].implied_time(entry, state.assumed)
  } else {
    entry.implied
  }

  implied = checked else return ui.label("{arrivals}  on {time.date(measured.p_time)}")
  ui.label(
    "{arrivals}  {location.distance(measured, implied, state.assumed).to_fixed(0)} km away  "
      + "implies {clock(implied)} on {time.date(implied)}"
  )
}

// With nothing else to say, this gives the whole name that the selected reading's arrow points to.
fn notice(state: App) -> Text? {
  if not state.notice.is_empty() { return state.notice }
  if state.mode is not :browsing { return none }

  better = try state.suggested_lane(try state.selected(), state.cursor.lane)
  "Suggested for {state.lane_name(better)}."
}

// What dropping the carried reading in the cursor's lane would do.
fn drop_preview(state: App, id: ReadingId) {
  entry =
    cursor.find(state.layout.value, id).entry(state.layout.value) else panic("it was found there")
  carrying = "Carrying {entry.reading.station} to {state.lane_name(state.cursor.lane)}"
  at = state.cursor.lane else return ui.label("{carrying}.")
  lane = state.layout.lanes[at]
  clash = if state.blocker(id) is none { "" } else { " Station taken: t trades." }
  if lane.offset(entry, state.assumed) is none {
    return ui.label("{carrying}: it can't be checked there.{clash}")
  }

  fits = lane.agrees_with(entry, state.assumed)
  verdict = "{wording.offset(lane, entry, state.assumed)}, {if fits { "within" } else { "outside" }} the tolerance"
  ui.label("{carrying}: {verdict}.{clash}", style: if fits { good } else { bad })
}

fn merge_preview(state: App, source: Size) {
  merging = "Merging {state.lane_name(source)} into"
  if state.cursor.lane == some(source) { return ui.label("{merging} which lane?") }
  at = state.cursor.lane else return ui.label("{merging} the leftovers, which ends the event.")

  apart = match (state.layout.lanes[source].agreed_time(), state.layout.lanes[at].agreed_time()) {
    (some(first), some(second)) => "{(first - second).float_seconds().abs().to_fixed(2)}s apart"
    else => "no times to compare"
  }

  (_, left_over) = state.merged(source)
  clash = if left_over == 0 { "" } else { " {left_over.with_noun("reading")} would be left over." }
  ui.label("{merging} {state.lane_name(at)}: {apart}.{clash}")
}
