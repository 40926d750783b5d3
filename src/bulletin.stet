// The revised bulletin: plain text for people, which can also be read back to carry on with.
import time
import unicode
import ./assumptions { Assumptions, Depth, Speed, Tolerance }
import ./board { Board, Listing }
import ./lanes { Entry, Lane }
import ./listings { BadLine }
import ./location { Outcome }
import ./reading { Reading, SpeedRatio }
import ./wording
import ./layouts

const first_line = "Revised bulletin"
const last_line = "End of bulletin"

const headings: List<Text> = [
  "station", "latitude", "longitude", "p_time", "s_time", "implied_time",
]

// A P-only reading has this for its S time.
const no_s_time = "-"

pub data Contents {
  listings: List<Listing>,
  assumed: Assumptions,
  // How many readings it was saved with. An older bulletin doesn't say.
  saved_count: Int?,
}

fn cells(entry: Entry, implied: Moment?) -> List<Text> {
  var row: List<Text> = [
    entry.reading.station,
    "{entry.reading.latitude}",
    "{entry.reading.longitude}",
    time.format(entry.reading.p_time),
    entry.reading.s_time.map(s_time => time.format(s_time)) else no_s_time,
  ]

  if implied is some(began) { row.push(time.format_ms(began)) }
  row
}

fn add_table(edit text: Text, rows: [List<Text>]) {
  for line in unicode.format_table(rows, []).lines() { text.add("  {line}\n") }
}

fn location_text(outcome: Outcome) -> Text {
  match outcome {
    :located(found) => {
      second = found.second_place.map(place => " or {location.place_text(place)}") else ""
      "{location.place_text(found.place)}{second}, misfit {found.misfit.to_fixed(1)} km"
    }
    :too_few(shortage) => "none, as fewer than three {shortage.name} agree"
  }
}

fn add_event(edit text: Text, name: Str, lane: Lane, assumed: Assumptions) {
  strays = lane.stray_count(assumed)
  text.add("\nEvent {name}\n")
  text.add("  Began: {lane.agreed_time().map(began => time.format_ms(began)) else "unknown"}\n")
  text.add("  Stations: {lane.entries.size}, of which {strays} outside the tolerance\n")
  text.add("  Location: {location_text(lane.locate(assumed))}\n")

  var rows: List<List<Text>> = [headings + ["offset"]]
  for entry in lane.entries {
    mark = if lane.disagrees_with(entry, assumed) { " stray" } else { "" }
    rows.push(
      cells(entry, lane.implied_time(entry, assumed))
        + ["{wording.offset(lane, entry, assumed)}{mark}"]
    )
  }

  add_table(edit text, rows)
}

pub fn write(current: Board, assumed: Assumptions) -> Text {
  // Every time and location is worked out under the assumptions that the bulletin was given.
  claim before Lane.locate(_, used) { used == assumed }
  claim before layouts.group_and_locate(grouped, used) {
    identical(grouped, current) and used == assumed
  }

  layout = layouts.group_and_locate(current, assumed)
  var text = "{first_line}\n"
  text.add("Assumed: tolerance {assumed.tolerance} s, P speed {assumed.p_speed} km/s, ")
  text.add("Vp/Vs {assumed.ratio}, depth {assumed.depth} km\n")
  text.add("Totals: {current.homes.size.with_noun("reading")}, {wording.totals(layout)}\n")
  for lane in layout.lanes {
    add_event(edit text, current.event_names[lane.event], lane, assumed)
  }

  text.add("\nLeftovers\n")
  if not layout.leftovers.is_empty() {
    add_table(edit text, [headings] + layout.leftovers.map(entry => cells(entry, entry.implied)))
  }

  text + "\n{last_line}\n"
}

pub fn is_bulletin(text: [u8]) -> Bool { text.cut('\n').0.trim() == first_line }

fn parse_assumptions(line: Str) -> Assumptions? {
  [
    "Assumed:",
    "tolerance",
    tolerance,
    "s,",
    "P",
    "speed",
    p_speed,
    "km/s,",
    "Vp/Vs",
    ratio,
    "depth",
    depth,
    "km",
  ] = line.words().list() else return none

  Assumptions {
    tolerance: try Tolerance.of(try assumptions.Seconds.read(tolerance)),
    p_speed: try Speed.of(try assumptions.KmPerSecond.read(p_speed)),
    ratio: try SpeedRatio.of(try reading.Ratio.read(ratio.trim_suffix(","))),
    depth: try Depth.of(try depth.to_int()),
  }
}

// For a line that `write` works out afresh. Skipping it loses nothing if it has just its own words.
fn check_wording(is_usual: Bool, line: Int) {
  if not is_usual {
    fail BadLine { line, reason: "words have been added to this line, or taken from it" }
  }
}

// Takes the words after "Totals:", and returns the count of readings that comes first in them. An
// older bulletin has only the rest.
fn parse_totals(words: [Str], line: Int) -> Int? {
  has_count = words is [_, "reading," | "readings,", ..]
  rest = if has_count { words[2..] } else { words }
  check_wording(rest is [_, "event," | "events,", _, "leftover" | "leftovers"], line)
  if not has_count { return none }

  words[0].replace(",", "").parse_digits(10)
    else fail BadLine { line, reason: "the count of readings isn't a number" }
}

// True for the words of a `location_text`.
fn is_location(words: [Str]) -> Bool {
  words is ["none,", "as", "fewer", "than", "three", "stations" | "sites", "agree"]
    | [_, _, "misfit", _, "km"]
    | [_, _, "or", _, _, "misfit", _, "km"]
}

fn is_heading_row(words: [Str]) -> Bool {
  words.join(" ").trim_suffix(" offset") == headings.join(" ")
}

// True if all that follows a reading in its row is what `write` works out afresh.
fn is_worked_out_ending(words: [Str], measured: Reading) -> Bool {
  match words {
    [] => true
    ["unchecked"] => not measured.is_full()
    [implied] => time.parse(implied) is not none
    [implied, offset] | [implied, offset, "stray"] =>
      time.parse(implied) is not none and offset.strip_suffix("s")?.to_float() is not none
    else => false
  }
}

// Anything that the next save would drop is refused, unless it was only worked out. A station's
// code has no small letters, so it can't be mistaken for a word that begins another kind of line.
pub fn parse(text: Str) -> Contents {
  lines = text.trim_end().lines()
  if lines.size < 3 or lines[lines.size - 1] != last_line {
    fail BadLine { line: lines.size, reason: "the bulletin is cut short" }
  }

  assumed = parse_assumptions(lines[1])
    else fail BadLine { line: 2, reason: "the assumptions are damaged or out of range" }

  var found = List<Listing>(), event: Text? = none, saved_count: Int? = none
  for index in 2..lines.size - 1 {
    line = index + 1
    words = lines[index].words().list()
    match words {
      [] => {}
      ["Totals:", ..] => {
        count = parse_totals(words[1..], line)
        saved_count = saved_count else count
      }
      ["Event", _, ..] =>
        event = listings.event_name(lines[index].trim().trim_prefix("Event"), line)
      ["Leftovers"] => event = none
      ["Began:", ..] => check_wording(words.size == 2, line)
      ["Stations:", ..] =>
        check_wording(words[1..] is [_, "of", "which", _, "outside", "the", "tolerance"], line)
      ["Location:", ..] => check_wording(is_location(words[1..]), line)
      ["station", ..] => check_wording(is_heading_row(words), line)
      [station, latitude, longitude, p_time, s_time, ..] => {
        given: Str? = if s_time == no_s_time { none } else { s_time }
        parsed = reading.parse(station, latitude, longitude, p_time, given) catch flaw {
          fail BadLine { line, reason: flaw.message }
        }

        if not is_worked_out_ending(words[5..], parsed) {
          fail BadLine { line, reason: "something has been added after this reading" }
        }

        found.push(Listing { reading: parsed, event })
      }
      else => fail BadLine { line, reason: "this isn't a line of a bulletin" }
    }
  }

  Contents { listings: found, assumed, saved_count }
}
