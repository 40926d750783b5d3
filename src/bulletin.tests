import ./model { Start }
import ./reading { Latitude, Longitude, Reading }
import ./samples { board_of }

fn small_bulletin() -> Text {
  write(board_of([("A", "X", 0), ("", "Z", 5000), ("A", "Y", 9000)]), Assumptions {})
}

test "a bulletin lists each event and then the leftovers" {
  expect small_bulletin() == """
    Revised bulletin
    Assumed: tolerance 1.50 s, P speed 6.50 km/s, Vp/Vs 1.750, depth 25 km
    Totals: 3 readings, 1 event, 1 leftover

    Event A
      Began: 2027-01-05T03:14:00.000Z
      Stations: 2, of which 1 outside the tolerance
      Location: none, as fewer than three stations agree
      station  latitude  longitude  p_time                    s_time                    implied_time              offset
      X        -31       -71        2027-01-05T03:14:08.000Z  2027-01-05T03:14:14.000Z  2027-01-05T03:14:00.000Z  +0.00s
      Y        -31       -71        2027-01-05T03:14:17.000Z  2027-01-05T03:14:23.000Z  2027-01-05T03:14:09.000Z  +9.00s stray

    Leftovers
      station  latitude  longitude  p_time                    s_time                    implied_time
      Z        -31       -71        2027-01-05T03:14:13.000Z  2027-01-05T03:14:19.000Z  2027-01-05T03:14:05.000Z

    End of bulletin

    """
}

test "a P-only row has a dash for its S time" {
  current = board_of([("A", "Y P", -9000), ("A", "X", 0), ("B", "X P", 1000), ("", "Z P", 0)])
  expect write(current, Assumptions {}).cut_text("km\n").1 == """
    Totals: 4 readings, 2 events, 1 leftover

    Event A
      Began: 2027-01-05T03:14:00.000Z
      Stations: 2, of which 0 outside the tolerance
      Location: none, as fewer than three stations agree
      station  latitude  longitude  p_time                    s_time                    implied_time              offset
      X        -31       -71        2027-01-05T03:14:08.000Z  2027-01-05T03:14:14.000Z  2027-01-05T03:14:00.000Z  +0.00s
      Y        -31       -71        2027-01-05T03:13:59.000Z  -                         unchecked

    Event B
      Began: unknown
      Stations: 1, of which 0 outside the tolerance
      Location: none, as fewer than three stations agree
      station  latitude  longitude  p_time                    s_time  implied_time  offset
      X        -31       -71        2027-01-05T03:14:09.000Z  -       unchecked

    Leftovers
      station  latitude  longitude  p_time                    s_time  implied_time
      Z        -31       -71        2027-01-05T03:14:08.000Z  -

    End of bulletin

    """
}

test "only a P-only row may end in unchecked" {
  edited = small_bulletin().replace("2027-01-05T03:14:05.000Z", "unchecked")
  expect parse(edited) fails BadLine { line: 15, .. }
}

test "an event is located just when the bulletin's own tolerance lets a third station agree" {
  (tolerance, tolerance_ms): (Tolerance, Int) = each((1.4, 1400), (1.5, 1500), (1.6, 1600))
  third_ms = each(1500, 1600)
  current = board_of([("A", "X", 0), ("A", "Y", 0), ("A", "Z", third_ms)], sites: [0, 1, 2])
  text = write(current, Assumptions { tolerance })
  is_stray = third_ms > tolerance_ms
  expect text.contains("Location: none") == is_stray and text.contains("misfit") == not is_stray
  expect text.contains("of which {if is_stray { 1 } else { 0 }} outside")
  expect text.count(" stray\n") == if is_stray { 1 } else { 0 }
}

test "each event has the time, strays and location that the model gives" (start: Start) {
  plain = start.model()
  sections = write(start.board(), start.assumed()).split_text("\n\n").list()
  expect sections.size == plain.events().size + 3
  for at, event in plain.events() {
    lines = sections[at + 1].lines().map(line => line.trim())
    members = plain.members(event)
    strays = members.count(id => plain.is_stray(id))
    began = plain.agreed_ms(event).map(ms => time.format_ms(samples.at(ms))) else "unknown"
    expect lines[1] == "Began: {began}"
    expect lines[2] == "Stations: {members.size}, of which {strays} outside the tolerance"
    expect lines[3].starts_with("Location: none") == not plain.is_located(event)
    if not plain.is_located(event) {
      expect lines[3] == "Location: none, as fewer than three {plain.lack(event)} agree"
    }

    expect lines[5..].map(line => (Text(line.cut(' ').0), line.ends_with(" stray")))
      == members.map(id => (plain.stations[id], plain.is_stray(id)))
    expect lines[5..].map(line => (line.contains(" - "), line.ends_with(" unchecked")))
      == members.map(id => (not model.is_full(id), plain.is_unchecked(id)))
  }
}

test "a place that fits as well is listed too" {
  text = write(samples.board_in_a_line(), Assumptions {})
  expect text.contains("31.50S 70.00W")
    and text.contains("31.50S 72.00W")
    and text.contains("W or ")
}

test "the times are worked out with the bulletin's own Vp/Vs" {
  text = write(board_of([("A", "X", 0)]), Assumptions { ratio: 2 })
  expect text.contains("Began: 2027-01-05T03:14:02.000Z")
}

// Names and codes that look like the bulletin's own words.
const odd_events: [Str] = ["", "A", "Event  two", "Leftovers", "End of bulletin", "Ñuble"]
const odd_stations: [Str] = ["X", "EVENT", "LEFTOVERS", "C1.CO03", "#"]

data Row {
  event: u8,
  station: u8,
  latitude: Latitude,
  longitude: Longitude,
  p_us: i32,
  gap_us: u16?,
}

fn Row.listing(self) -> Listing {
  p_time = samples.at(0) + 1us * Int(@p_us)
  Listing {
    reading: Reading {
      station: odd_stations[@station % odd_stations.size],
      latitude: @latitude,
      longitude: @longitude,
      p_time,
      s_time: @gap_us.map(gap => p_time + 1us * (Int(gap) * 999 + 1)),
    },
    event: listings.event_name(odd_events[@event % odd_events.size], 0),
  }
}

fn described(listing: Listing) -> Text { "{listing.event else ""} {listing.reading}" }

test "every reading reads back once, unaltered, in its own event" (
  rows: List<Row>,
  assumed: Assumptions,
) {
  current = Board.new(rows.map(row => row.listing()))
  expected = List.filled_by(rows.size, id => Listing {
    reading: rows[id].listing().reading,
    event: current.homes[id].map(event => current.event_names[event]),
  })

  text = write(current, assumed)
  found = parse(text)
  expect is_bulletin(text) and found.assumed == assumed and found.saved_count == rows.size
  expect found.listings.map(described).sorted() == expected.map(described).sorted()
}

test "the earliest and latest times that can be loaded read back, even from one lane" {
  listed = [
    ("X", "0001-01-01T00:00:00Z", "0001-01-01T01:00:00Z"),
    ("Y", "9999-12-31T23:59:59.999998Z", "9999-12-31T23:59:59.999999Z"),
  ].map(((station, p, s)) => Listing {
    reading: reading.parse(station, "0", "0", p, s),
    event: "A",
  })

  expect parse(write(Board.new(listed), Assumptions { ratio: 1.2 })).listings == listed
}

test "a bulletin that's cut short anywhere is refused" {
  text = small_bulletin().trim_end()
  for size in 0..text.size { expect parse(text.first_bytes(size)) fails BadLine { .. } }
}

test "a damaged line is reported" {
  expect parse(small_bulletin().replace("1.750", "1.000")) fails BadLine { line: 2, .. }
  expect parse(small_bulletin().replace(" km/s", "")) fails BadLine { line: 2, .. }
  expect parse(small_bulletin().replace("Event A", "Ask Ana")) fails BadLine { line: 5, .. }
  expect parse(small_bulletin().replace("14:23", "14:03")) fails BadLine { line: 11, .. }
}

test "a count of readings in the thousands reads back" {
  current = Board.new(List.filled_by(1001, ms => Listing {
    reading: samples.implying("X", ms),
    event: none,
  }))

  text = write(current, Assumptions {})
  expect text.contains("Totals: 1,001 readings, ") and parse(text).saved_count == 1001
}

test "an older bulletin has no count of readings, and loads the same" {
  expect parse(small_bulletin().replace("3 readings, ", ""))
    == Contents { ..parse(small_bulletin()), saved_count: none }
}

test "the totals that were pasted in from another bulletin don't replace its own" {
  pasted = each("Totals: 1 reading, 1 event, 0 leftovers", "Totals: 1 event, 0 leftovers")
  expect parse(small_bulletin().replace("\nLeftovers", "{pasted}\nLeftovers")).saved_count == 3
}

test "a count of readings that isn't a number is reported" {
  count = each("three", "-3", ",", "3.5", "99999999999999999999")
  expect parse(small_bulletin().replace("3 readings", "{count} readings")) fails BadLine {
    line: 3,
    ..,
  }
}

test "a row that was joined to the one above it is reported, and not dropped" {
  expect parse(small_bulletin().replace("+0.00s\n", "+0.00s")) fails BadLine { line: 10, .. }
}

// It has every kind of line, and an event with no place, one with one and one with two.
fn varied_lines() -> List<Text> {
  line_up = samples.board_in_a_line().readings.value
  listed = line_up.map(it => Listing { reading: it, event: "Two" })
    + line_up.map(it => Listing {
      reading: Reading { ..it, longitude: if it.station == "M" { -71.1 } else { -70.0 } },
      event: "One",
    })
    + [("X", 0), ("Y", 9000)].map(((station, ms)) => Listing {
      reading: samples.implying(station, ms),
      event: "None",
    })
    + [Listing { reading: samples.implying("Z", 0), event: none }]
    + ["Two", "None", "Timeless"].map(event => Listing { reading: samples.p_only("P", 0), event })
    + [Listing { reading: samples.p_only("P", 1), event: none }]

  write(Board.new(listed), Assumptions {}).lines().map(line => Text(line))
}

test "whatever is added to a line, except to an event's name, is reported and not dropped" {
  lines = varied_lines()
  expect lines.count(line => line.contains("misfit")) == 2
  expect lines.count(line => line.contains("W or ")) == 1

  additions = lines.filter(line => not line.is_empty()) + ["noisy", "clock drift, ask Ana", "0.5"]
  for at in 1..lines.size {
    if lines[at].is_empty() or lines[at].starts_with("Event") { continue }
    for added in additions {
      edited = lines[..at] + ["{lines[at]} {added}"] + lines[at + 1..]
      expect parse(edited.join("\n")) fails BadLine { .. }
    }
  }
}

test "a note is reported, even if it begins like one of the bulletin's own lines" {
  lines = varied_lines()
  for line in lines.filter(line => not line.starts_with("Event")) {
    note = "{line.trim().cut(' ').0} as Ana said on the phone"
    expect parse((lines[..4] + [note] + lines[4..]).join("\n")) fails BadLine { line: 5, .. }
  }
}

test "rows can be added by hand, and what was worked out can be changed" {
  added = "W -31 -71 2027-01-05T03:14:08Z 2027-01-05T03:14:14Z"
  edited = small_bulletin()
    .replace("\nLeftovers", "{added}\nLeftovers")
    .replace("Began: 2027-01-05T03:14:00.000Z", "Began: 03:14")
    .replace("none, as fewer than three stations agree", "31.5S 72W, misfit 0 km")
  expect parse(edited).listings.map(it => "{it.reading.station} {it.event else "-"}")
    == ["X A", "Y A", "W A", "Z -"]
}

test "only its first line makes a file a bulletin, and so one that a save may replace" {
  expect not is_bulletin(
    each("", "Revised", "Revised bulletin,station\n", "notes\nRevised bulletin\n")
  )
}

test "CR LF line endings are read" {
  text = small_bulletin().replace("\n", "\r\n")
  expect is_bulletin(text) and parse(text).listings.size == 3
}
