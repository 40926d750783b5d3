// Readings and boards for the other tests to share.
import time
import ./board { Board, Listing }
import ./reading { Reading }

pub const example: Str = embed "../examples/aftershocks.csv"

// Tests count their times in milliseconds from 03:14:00.
pub fn at(ms: Int) -> Moment {
  (time.parse("2027-01-05T03:14:00Z") else panic("that's a time")) + Duration.from_ms(ms)
}

// A reading that implies this starting time when P is 1.75 times as fast as S.
pub fn implying(station: Str, ms: Int) -> Reading {
  Reading {
    station,
    latitude: -31.0,
    longitude: -71.0,
    p_time: at(ms + 8000),
    s_time: at(ms + 14_000),
  }
}

// Each row is an event's name, or "" for a leftover, then a station and the time that it implies.
pub fn board_of(rows: [(Str, Str, Int)]) -> Board {
  Board.new(rows.map(((event, station, ms)) => Listing {
    reading: implying(station, ms),
    event: if event.is_empty() { none } else { Text(event) },
  }))
}

// The name of each reading's event, or "-" for a leftover.
pub fn home_names(current: Board) -> Text {
  current.homes
    .map(home => if home is some(event) { current.event_names[event] } else { "-" })
    .join(" ")
}

// One event, at 31.50S 72.00W under the default assumptions. Its stations are all at 71.00W.
pub fn board_in_a_line() -> Board {
  Board.new(
    [("N", -30.5, 22813), ("M", -31.5, 15057), ("S", -33.0, 29649)].map(
      ((station, latitude, ms)) => Listing {
        reading: Reading {
          station,
          latitude,
          longitude: -71.0,
          p_time: at(ms),
          s_time: at(ms * 7 / 4),
        },
        event: "A",
      }
    )
  )
}
