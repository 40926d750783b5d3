import ./samples { home_names, implying }

fn listed(event: Text?, station: Str, ms: Int) -> Listing {
  Listing { reading: implying(station, ms), event }
}

// True if no row was dropped or left over.
fn Placed.is_as_listed(self) -> Bool { @repeat_count == 0 and @clash_count == 0 }

test "a clean file has nothing to tell of" {
  rows = [listed("A", "X", 0), listed("B", "X", 1), listed(none, "Y", 0)]
  placed = to_board(rows)
  expect home_names(placed.board) == "A B -" and placed.is_as_listed()
  expect misplaced_station(rows) is none
}

test "a reading that's listed in two events stays in the first" {
  rows = [listed(none, "X", 0), listed("A", "X", 0), listed("B", "X", 0)]
  placed = to_board(rows)
  expect home_names(placed.board) == "A" and misplaced_station(rows) is none
  expect placed.repeat_count == 2 and placed.clash_count == 0
}

test "rows that differ in the station or in either time, however little, are two readings" {
  first = implying("X", 0)
  second = each(
    Reading { ..first, station: "Y" },
    Reading { ..first, p_time: first.p_time + 1us },
    Reading { ..first, s_time: first.s_time.map(s_time => s_time + 1us) },
    Reading { ..first, s_time: none },
  )

  rows = [Listing { reading: first, event: "A" }, Listing { reading: second, event: "B" }]
  placed = to_board(rows)
  expect placed.board.readings.value == [first, second] and home_names(placed.board) == "A B"
  expect placed.is_as_listed() and misplaced_station(rows) is none
}

test "a repeated row doesn't change the first one's coordinates or event" {
  first = implying("X", 0)
  again = Listing { reading: Reading { ..first, latitude: -32.0 }, event: each<Text?>(none, "B") }
  rows = [Listing { reading: first, event: "A" }, again]
  placed = to_board(rows)
  expect placed.board.readings.value == [first] and home_names(placed.board) == "A"
  expect placed.repeat_count == 1 and placed.clash_count == 0 and misplaced_station(rows) == "X"
}

test "a station's second reading in an event is counted as a clash" {
  rows = [listed("A", "X", 0), listed("A", "X", 9000)]
  placed = to_board(rows)
  expect home_names(placed.board) == "A -" and misplaced_station(rows) is none
  expect placed.repeat_count == 0 and placed.clash_count == 1
}

test "a name is trimmed, and has to fit on a line" {
  expect event_name(" Illapel 1 ", 2) == "Illapel 1" and event_name("  ", 2) is none
  expect event_name(each("a\nb", "a\rb", "a\x1b[2J"), 2) fails BadLine { line: 2, .. }
}

test "P-only rows with one station and P time are one reading" {
  (first, later) = (samples.p_only("X", 0), samples.p_only("X", 1))
  rows = [first, later, first].map(it => Listing { reading: it, event: none })
  placed = to_board(rows)
  expect placed.board.readings.value == [first, later] and misplaced_station(rows) is none
  expect placed.repeat_count == 1 and placed.clash_count == 0
}

// A row whose station is this many steps from its usual place. A step is 0.004 degrees of a great
// circle, or 445 m, so three are over 1 km. Z is on the equator, and steps across the date line.
data Sighting { station: u8, steps: u8, is_later: Bool, is_full: Bool, is_placed: Bool }

fn Sighting.code(self) -> Str { ["X", "Y", "Z"][@station % 3] }

fn Sighting.offset(self) -> Int { Int(@steps % 9) - 4 }

fn Sighting.listing(self) -> Listing {
  degrees = 0.004 * F64(@offset())
  (latitude, longitude) = match @code() {
    "X" => (-30.67 + degrees, -71.63)
    "Y" => (-33.02 + degrees, -71.64)
    else => (0.0, if degrees > 0.0 { degrees - 180.0 } else { degrees + 180.0 })
  }

  // There are so few times that rows are often repeats, or clash in their event.
  ms = if @is_later { 1 } else { 0 }
  measured = if @is_full { implying(@code(), ms) } else { samples.p_only(@code(), ms) }
  Listing {
    reading: Reading { ..measured, latitude, longitude },
    event: if @is_placed { "A" } else { none },
  }
}

test "of rows over 1 km from their station's first, the furthest is named, or the earliest" (
  rows: List<Sighting>,
) {
  steps_out = rows.map(row => {
    first = rows.first_where(it => it.code() == row.code()) else panic("it may be this one")
    (row.offset() - first.offset()).abs()
  })

  named = misplaced_station(rows.map(row => row.listing()))
  if steps_out.max() is some(most) and most >= 3 and steps_out.find(most) is some(at) {
    expect named is some(station) and station == rows[at].code()
  } else {
    expect named is none
  }
}

test "of two rows that are a tenth of a degree out, the earlier is named" {
  stations = [("X", -30.67, -30.77), ("Y", -31.2, -31.3)]
  at = each(0, 1)
  earlier = stations[at]
  later = stations[1 - at]
  rows = [(later.0, later.1), (earlier.0, earlier.1), (earlier.0, earlier.2), (later.0, later.2)]
  named = misplaced_station(rows.map(((station, latitude)) => Listing {
    reading: Reading { ..implying(station, 0), latitude },
    event: none,
  }))

  expect named is some(station) and station == earlier.0
}
