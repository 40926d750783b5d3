// What's done with a file's readings on their way to the board, whatever its format.
import ./board { Board, Listing }
import ./location
import ./reading { Reading, Station }
import ./trilaterate { Place }

// A row that's over 1 km from its station's first row may be mistyped.
const max_mm_out = 1_000_000.0

pub data BadLine { line: Int, reason: Text }

// An event's name, or none if the text is blank.
pub fn event_name(text: Str, line: Int) -> Text? {
  name = text.trim()
  if name.char_list().any(char => char.is_unsafe_to_print()) {
    fail BadLine { line, reason: "an event's name can't have a control character" }
  }

  if name.is_empty() { none } else { Text(name) }
}

spec fn is_same_reading(first: Reading, second: Reading) -> Bool {
  first.station == second.station
    and first.p_time == second.p_time
    and first.s_time == second.s_time
}

spec fn is_listed_in_an_event(listings: [Listing], measured: Reading) -> Bool {
  any listing in listings {
    is_same_reading(listing.reading, measured) and listing.event is not none
  }
}

fn key_of(measured: Reading) -> (Text, Int, Int?) {
  (measured.station, measured.p_time.micros(), measured.s_time?.micros())
}

// Rows with one station and the same times are one reading, which would otherwise be in two
// events at once. It stays in the first event that lists it.
fn without_repeats(listings: [Listing]) -> List<Listing> {
  claim every listing in listings {
    any one in result { is_same_reading(one.reading, listing.reading) }
  }

  claim every one in result {
    any listing in listings { identical(one.reading, listing.reading) }
  }

  claim every i in 0..result.size {
    every j in 0..i { not is_same_reading(result[i].reading, result[j].reading) }
  }

  claim every one in result {
    (one.event is not none) == is_listed_in_an_event(listings, one.reading)
  }

  var kept = Map<(Text, Int, Int?), Listing>()
  for at, listing in listings {
    invariant every key, one in kept { key == key_of(one.reading) }
    invariant every i in 0..at { kept.has(key_of(listings[i].reading)) }
    invariant every _, one in kept {
      any i in 0..at { identical(one.reading, listings[i].reading) }
    }

    invariant every _, one in kept {
      (one.event is not none) == is_listed_in_an_event(listings[..at], one.reading)
    }

    edit first = kept.get_or_insert(key_of(listing.reading), listing)
    if first.event is none { first.event = listing.event }
  }

  kept.values()
}

// The station of the row that's furthest from its station's first row, if that's too far. In a tie
// it's the earliest row's.
pub fn misplaced_station(listings: [Listing]) -> Station? {
  var first_places = Map<Text, Place>(), worst: Station? = none, worst_mm = max_mm_out
  for listing in listings {
    place = location.station_of(listing.reading)
    first = first_places.get_or_insert(listing.reading.station, place)

    // Unrounded, two rows that are equally far out would seldom tie.
    mm = (place.km_to(first) * 1e6).round()
    if mm > worst_mm {
      worst = listing.reading.station
      worst_mm = mm
    }
  }

  worst
}

pub data Placed {
  board: Board,
  // How many rows were dropped, because an earlier row has the same reading.
  repeat_count: Size,
  // How many readings were left over, because their event keeps another from the station.
  clash_count: Size,
}

pub fn to_board(listings: [Listing]) -> Placed {
  // No reading is lost, none is altered or made up, and none is on the board twice.
  spec loaded = result.board.readings.value
  claim every listing in listings {
    any one in loaded { is_same_reading(one, listing.reading) }
  }

  claim every one in loaded {
    any listing in listings { identical(one, listing.reading) }
  }

  claim every i in 0..loaded.size {
    every j in 0..i { not is_same_reading(loaded[i], loaded[j]) }
  }

  // The clashes are just the leftovers that the file put in an event.
  claim result.clash_count == range_list(0, loaded.size)
    .count(id => result.board.homes[id] is none and is_listed_in_an_event(listings, loaded[id]))

  distinct = without_repeats(listings)
  built = Board.new(distinct)
  listed_in_events = distinct.count(listing => listing.event is not none)
  Placed {
    repeat_count: listings.size - distinct.size,
    clash_count: listed_in_events - built.homes.count(home => home is not none),
    board: built,
  }
}
