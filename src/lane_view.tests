import extra/tui
import ./assumptions { Assumptions }
import ./bulletin
import ./model { Model, Start }
import ./samples { board_in_a_line, board_of, board_of_three }

fn frame_of(state: App, lane: Size?, columns: Size = 40) -> Frame {
  var session = ui.Session.new((columns, 30))
  session.render((edit provider) => with ui.View = edit provider {
    if lane is some(at) { event(state, at) } else { leftovers(state) }
  })
}

// The words on each row of one panel, without its border.
fn drawn(state: App, lane: Size?) -> List<Text> {
  frame_of(state, lane).text().lines().map(line => line.replace("│", "").words().list().join(" "))
}

// Each row that begins with a station, without its time.
fn reading_rows(rows: [Text], plain: Model) -> List<Text> {
  rows.filter_map(row => {
    [station, _, ..] = row.words().list() else return none
    if not plain.stations.has(station) { return none }
    row.words().filter(word => not word.contains(".")).join(" ")
  })
}

fn event_name(state: App, plain: Model, event: Int) -> Text {
  home = state.board.homes[plain.members(event)[0]] else panic("it's in an event")
  state.board.event_names[home]
}

fn marked_code(plain: Model, id: Int) -> Text {
  "{plain.stations[id]}{if model.is_full(id) { "" } else { " P" }}"
}

fn expected_row(state: App, plain: Model, id: Int) -> Text {
  var row = marked_code(plain, id)
  if plain.is_unchecked(id) { row.add(" unchecked") }
  if plain.is_stray(id) { row.add(" ✗") }
  if plain.suggested_event(id) is some(better) { row.add(" → {event_name(state, plain, better)}") }
  row
}

fn expected_suggestion(state: App, plain: Model, id: Int) -> Text {
  home = plain.homes[id] else return "{marked_code(plain, id)} leftover"
  "{marked_code(plain, id)} in {event_name(state, plain, home)}"
}

test "each lane shows the time, strays, suggestions and location that the model gives" (
  start: Start,
) {
  (state, plain) = (App.new(start.board(), start.assumed()), start.model())
  expect reading_rows(drawn(state, none), plain)
    == plain.members(none).map(id => expected_row(state, plain, id))

  expect state.layout.lanes.size == plain.events().size
  for at, event in plain.events() {
    rows = drawn(state, at)
    (members, suggested) = (plain.members(event), plain.suggested_readings(event))
    expect reading_rows(rows, plain)
      == members.map(id => expected_row(state, plain, id))
        + suggested.first_items(3).map(id => expected_suggestion(state, plain, id))
    expect rows.has("Suggested ({suggested.size})") == not suggested.is_empty()

    heading = plain.agreed_ms(event).map(ms => "03:14:0{ms / 1000}.{ms % 1000 / 100}0 2027-01-05")
    expect rows[1] == (heading else "No time without S")

    strays = members.count(id => plain.is_stray(id))
    counted = members.count(id => not plain.is_unchecked(id))
    expect rows[2].starts_with("✗ {strays} of {counted} ") == (strays > 0)
    expect (rows[2] == "✓ {counted} stations agree") == (strays == 0 and counted > 1)

    expect rows[3].ends_with("W") == plain.is_located(event)
    expect (rows[3] == "No location until") == not plain.is_located(event)
    if not plain.is_located(event) { expect rows[4] == "3 {plain.lack(event)} agree" }
  }
}

test "both places are shown when the stations are in a line" {
  rows = drawn(App.new(board_in_a_line(), Assumptions {}), 0)
  expect [rows[3], rows[4].trim_prefix("or ")].sorted() == ["31.50S 70.00W", "31.50S 72.00W"]
}

test "a bad misfit is shown, even when there are two places" {
  current = board_of_three([(-71.0, 40_000), (-71.0, 12_000), (-71.0, 48_000)])
  rows = drawn(App.new(current, Assumptions {}), 0)
  expect rows[4].starts_with("or ") and rows.has("misfit 74.7 km")
}

test "a lane shows all that the bulletin says of its location" (stations: [(u8, u8); 3]) {
  current = board_of_three(stations.map(((east, travel)) => {
    (-71.0 + F64(east % 4) / 4.0, 4000 + 200 * Int(travel))
  }))

  listed = bulletin.write(current, Assumptions {}).cut_text("Location: ").1 else panic("it has one")
  rows = drawn(App.new(current, Assumptions {}), 0)
  for part in listed.lines()[0].replace(" or ", ", or ").split_text(", ") { expect rows.has(part) }
}

test "the line of dots is solid, and a dot is green, just within the tolerance" {
  current = board_of([("A", "X", -4000), ("A", "Y", 0), ("A", "Z", 1600)])
  narrow = App.new(current, Assumptions { tolerance: 0.5 })
  wide = App.new(current, Assumptions { tolerance: 2 })
  expect drawn(narrow, 0)[6] == "◆┈┈┈┈┈┈┈┈┈┈┈┈┈┈┈┈┈┈┈┈┈┈━━━●━━━━┈┈┈┈┈┈●"
  expect drawn(wide, 0)[6] == "◆┈┈┈┈┈┈┈┈━━━━━━━━━━●━━━━━━●━━┈┈┈┈┈┈┈┈┈"
  for (state, colors) in [(narrow, [good, bad]), (wide, [good, good])] {
    dots = frame_of(state, 0).runs()[6].filter(run => run.text == "●")
    expect dots.map(run => run.style) == colors
  }
}

// What follows `marker` in the one row of a panel that has it, without the border.
fn text_after(frame: Frame, marker: Str) -> Text {
  [row] = frame.text().lines().filter(row => row.contains(marker))
    else panic("no one row has {marker} in {frame.text()}")
  (row.cut_text(marker).1 else "").replace("│", "").replace("─", "").replace("╮", "").trim()
}

// True for the whole name, or for at least its last two columns behind a mark.
fn is_end_of(shown: Str, name: Str) -> Bool {
  end = shown.strip_prefix("…") else return shown == name
  name.ends_with(end) and end != name and tui.display_width(end) >= 2
}

// Some of these are two columns wide, or are made of several characters.
const name_parts: [Str] = ["a", "7", ".2", "csn2027", "Ñ", "n\u{303}", "地", "🇨🇱"]

type PanelWidth = Size where 12 <= it <= 80
type CodeSize = Size where 1 <= it <= 40

test "every title, arrow and suggestion shows the end of its name, whatever else is in the row" (
  parts: List<u8>,
  code_size: CodeSize,
  columns: PanelWidth,
) {
  name = "e" + parts.map(part => name_parts[part % name_parts.size]).join("")
  (other, code) = ("{name}.2", "C".repeat(code_size))

  // A leftover and a stray of the second lane are suggested for the first.
  current = board_of([
    (name, "X", 0),
    (other, "Y", 9000),
    (other, "Z", 9000),
    (other, code, 100),
    ("", code, 200),
  ])
  state = App.new(current, Assumptions {})
  (left, first, second) =
    (frame_of(state, none, columns), frame_of(state, 0, columns), frame_of(state, 1, columns))

  for (shown, whole) in [
    (text_after(first, "╭ "), name),
    (text_after(second, "╭ "), other),
    (text_after(left, "→ "), name),
    (text_after(second, "✗ → "), name),
    (text_after(first, " in "), other),
  ] {
    expect is_end_of(shown, whole)

    // 22 columns hold the borders, the longest time and the arrow.
    if 22 + max(code_size, 5) + tui.display_width(whole) <= columns { expect shown == whole }
  }

  // The time gives way before the code does, and neither does without need.
  row = left.text().lines()[1]
  needed = code_size + min(tui.display_width(name), 4) + 5
  expect row.starts_with("│{code} ") == (needed <= columns)
  expect row.contains("03:14:00.20") == (needed + max(5 - code_size, 0) + 12 <= columns)
}
