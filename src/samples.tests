// Readings and boards for the other tests to share.
import time
import ./board { Board, Listing }
import ./lanes { Lane }
import ./layouts
import ./loading
import ./reading { Reading }
import ./trilaterate { Place }

pub const example: Str = embed "../examples/aftershocks.csv"

// What's exported from the example as it's loaded.
pub const example_catalog = """
  event,began,latitude,longitude,misfit_km,other_latitude,other_longitude,stations,strays
  A,2027-01-05T03:14:07.313Z,-31.45,-71.96,0.5,,,9,4
  C,2027-01-05T03:16:41.270Z,-30.86,-71.92,0.1,,,3,0
  B,2027-01-05T03:16:41.450Z,,,,,,2,0
  D,2027-01-05T03:19:05.036Z,-31.68,-71.61,0.6,,,5,1
  E,2027-01-05T03:19:10.703Z,-31.08,-72.12,0.7,,,5,1

  """

// The example, and then some readings that have only a P wave.
pub const example_with_p_only: Text = example + """
  A,CO01,-29.98,-70.09,2027-01-05T03:14:44.90Z,
  A,MT05,-33.39,-70.74,2027-01-05T03:14:41.60Z,
  B,CO02,-31.20,-71.00,2027-01-05T03:16:56.30Z,
  B,CO04,-32.04,-70.97,2027-01-05T03:17:06.50Z,
  ,VA03,-32.76,-70.55,2027-01-05T03:19:29.90Z,
  F,CO05,-29.92,-71.24,2027-01-05T03:18:02.00Z,
  F,CO06,-30.67,-71.63,2027-01-05T03:18:00.00Z,
  F,GO04,-30.17,-70.80,2027-01-05T03:18:05.00Z,

  """

// The start of a readings file. Its one event fits 31.00S 72.00W and 31.00S 70.00W alike.
pub const on_one_meridian = """
  event,station,latitude,longitude,p_time,s_time
  L,N,-30,-71,2027-01-05T04:00:22.86Z,2027-01-05T04:00:40.01Z
  L,M,-31,-71,2027-01-05T04:00:15.13Z,2027-01-05T04:00:26.48Z
  L,S,-32,-71,2027-01-05T04:00:22.80Z,2027-01-05T04:00:39.90Z

  """

// Tests count their times in milliseconds from 03:14:00.
pub fn at(ms: Int) -> Moment {
  (time.parse("2027-01-05T03:14:00Z") else panic("that's a time")) + Duration.from_ms(ms)
}

// A reading that implies this starting time when P is 1.75 times as fast as S.
pub fn implying(station: Str, ms: Int) -> Reading {
  Reading {
    station,
    latitude: -31.0,
    longitude: -71.0,
    p_time: at(ms + 8000),
    s_time: at(ms + 14_000),
  }
}

// The same reading without its S wave.
pub fn p_only(station: Str, ms: Int) -> Reading {
  Reading { ..implying(station, ms), s_time: none }
}

// Each row is an event's name, or "" for a leftover, then a station and the time that it implies.
// A station that ends in " P" has lost its S wave. Rows are at site 0 unless `sites` gives them
// another, and the sites are about a metre apart.
pub fn board_of(rows: [(Str, Str, Int)], sites: [Int] = []) -> Board {
  Board.new(List.filled_by(rows.size, at => {
    (event, station, ms) = rows[at]
    measured = if station.strip_suffix(" P") is some(code) {
      p_only(code, ms)
    } else {
      implying(station, ms)
    }

    site = sites.get(at) else 0
    Listing {
      reading: Reading {
        ..measured,
        latitude: measured.latitude + F64(site / 2) / 100_000.0,
        longitude: measured.longitude + F64(site % 2) / 100_000.0,
      },
      event: if event.is_empty() { none } else { Text(event) },
    }
  }))
}

// The board that a file with this text loads as.
pub fn board_from(text: Str) -> Board { loading.load(text).board }

// The name of each reading's event, or "-" for a leftover.
pub fn home_names(current: Board) -> Text {
  current.homes
    .map(home => if home is some(event) { current.event_names[event] } else { "-" })
    .join(" ")
}

// One event, whose three stations agree on a time. Each has a longitude, and P took so many ms to
// reach it.
pub fn board_of_three(stations: [(F64, Int)]) -> Board {
  Board.new(List.filled_by(3, i => Listing {
    reading: Reading {
      station: ["N", "M", "S"][i],
      latitude: [-30.5, -31.5, -33.0][i],
      longitude: stations[i].0,
      p_time: at(stations[i].1),
      s_time: at(stations[i].1 * 7 / 4),
    },
    event: "A",
  }))
}

// One event, at 31.50S 72.00W under the default assumptions. Its stations are all at 71.00W.
pub fn board_in_a_line() -> Board {
  board_of_three([(-71.0, 22_813), (-71.0, 15_057), (-71.0, 29_649)])
}

// By the haversine formula and the law of cosines, which the code doesn't use.
pub fn km_through_rock(quake: Place, depth: F64, station: Place) -> F64 {
  (from, to) = (station.latitude.to_radians(), quake.latitude.to_radians())
  across = (station.longitude - quake.longitude).to_radians()
  haversine =
    ((to - from) / 2.0).sin().powi(2) + from.cos() * to.cos() * (across / 2.0).sin().powi(2)
  (depth * depth + 4.0 * 6371.0 * (6371.0 - depth) * haversine).sqrt()
}

// A lane whose readings imply these times.
pub fn lane_of(times: [Int]) -> Lane {
  stations = List.filled_by(times.size, i => "S{i}")
  layouts.group_by_event(
    board_of(List.filled_by(times.size, i => ("A", stations[i][..], times[i]))),
    1.75,
  ).lanes[0]
}
