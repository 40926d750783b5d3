import ./reading { Reading }
import ./samples { at, board_of }

fn lane_of(times: [Int]) -> Lane {
  stations = List.filled_by(times.size, i => "S{i}")
  arrange(
    board_of(List.filled_by(times.size, i => ("A", stations[i][..], times[i]))),
    1.75,
  ).lanes[0]
}

test "a stray doesn't drag the agreed time" {
  lane = lane_of([200, 60_000, 0, 100, -100])
  expect lane.agreed_time() == at(100) and lane.stray_count(Assumptions {}) == 1
}

test "an even mix of two earthquakes has the time of the first" {
  lane = lane_of([9000, 0, 9100, 100])
  expect lane.agreed_time() == at(100) and lane.stray_count(Assumptions {}) == 2
}

test "the tolerance includes its ends" {
  expect lane_of([-1500, 0, 1500]).stray_count(Assumptions {}) == 0
  expect lane_of([-1501, 0, 1501]).stray_count(Assumptions {}) == 2
  expect lane_of([0, 0]).stray_count(Assumptions { tolerance: 0 }) == 0
}

test "the widest gap is found, and the first of equals" {
  expect lane_of([0, 300, 9000, 9100, 9200]).row_after_widest_gap() == 2
  expect lane_of([0, 100, 200]).row_after_widest_gap() == 1
  expect lane_of([0]).row_after_widest_gap() is none
}

test "lanes and leftovers are in time order, and an emptied event has no lane" {
  var current = board_of([("A", "X", 9), ("B", "X", 5), ("C", "X", 7), ("", "X", 8)])
  current.move(2, none)
  layout = arrange(current, 1.75)
  expect layout.lanes.map(lane => lane.event) == [1, 0]
  expect layout.leftovers.map(entry => entry.id) == [2, 3]
}

test "every reading is in the one lane that the board gives it" (rows: List<(u8, u8, i16)>) {
  events: [Str] = ["", "A", "B", "C"]
  stations: [Str] = ["W", "X", "Y", "Z"]
  current = board_of(rows.map(row => (events[row.0 % 4], stations[row.1 % 4], Int(row.2))))
  layout = arrange(current, 1.75)

  var seen = List<(Int, EventId?, Moment?)>()
  for entry in layout.leftovers { seen.push((entry.id, none, entry.implied)) }
  for lane in layout.lanes {
    for entry in lane.entries { seen.push((entry.id, lane.event, entry.implied)) }
  }

  expect seen.sorted_by(row => row.0)
    == List.filled_by(rows.size, id => (id, current.homes[id], some(at(Int(rows[id].2)))))
}

test "an offset is rounded away from zero" {
  lane = lane_of([-1501, 0, 1500])
  expect lane.entries.map(entry => lane.offset_text(entry, Assumptions {}))
    == ["-1.51s", "+0.00s", "+1.50s"]
}

test "P-only readings follow the full ones, and place only a lane that has no time" {
  layout = arrange(
    board_of([
      ("A", "W P", 2),
      ("A", "X", 9000),
      ("A", "Y P", -60_000),
      ("A", "Z", 9100),
      ("B", "X P", 5000),
      ("B", "Y P", 0),
      ("C", "X", 7999),
      ("", "X", 8001),
      ("", "Y P", 0),
      ("", "Z", 7999),
    ]),
    1.75,
  )

  expect layout.lanes.map(lane => lane.entries.map(entry => entry.id))
    == [[6], [5, 4], [1, 3, 2, 0]]
  expect layout.lanes.map(lane => lane.agreed_time()) == [at(7999), none, at(9000)]
  expect layout.lanes.map(lane => lane.row_after_widest_gap()) == [none, none, 1]
  expect layout.leftovers.map(entry => entry.id) == [9, 8, 7]
}

test "in a cut, a P-only reading stays unless it agrees with the new lane, and more closely" {
  // Two earthquakes at one place, a second apart. The first may be a station short of a location.
  line_up = samples.board_in_a_line().readings.value
  is_first_located = each(true, false)
  first = line_up.filter(it => is_first_located or it.station != "S")
  second = line_up.map(it => Reading {
    ..it,
    station: "{it.station}2",
    p_time: it.p_time + 1s,
    s_time: it.s_time.map(s_time => s_time + 1s),
  })

  probe = Reading { ..line_up[1], station: "P", s_time: none }
  alone = arrange(samples.board_in_a_line(), 1.75).lanes[0]
  error = alone.offset(Entry { id: 0, reading: probe, implied: none }, Assumptions {})
    else panic("it's located")
  us = each(-500_001, -500_000, 500_000, 500_001, 2_500_000, 2_500_001)
  readings = first + second + [Reading { ..probe, p_time: probe.p_time - error + 1us * us }]
  lane =
    arrange(Board.new(readings.map(it => board.Listing { reading: it, event: "A" })), 1.75).lanes[0]

  leaving = lane.leaving_at(first.size, Assumptions {})
  expect leaving.count(entry => entry.reading.is_full()) == 3
  expect leaving.any(entry => not entry.reading.is_full())
    == (us <= 2_500_000 and us >= if is_first_located { 500_001 } else { -500_000 })
}

test "a lane's location is only reused if it would be found again" {
  // A fourth station is 2 s late, so the tolerance decides whether it counts.
  line_up = samples.board_in_a_line().readings.value
  fourth = Reading {
    ..line_up[1],
    station: "E",
    longitude: -70.5,
    p_time: line_up[1].p_time + 2s,
    s_time: line_up[1].s_time.map(s_time => s_time + 2s),
  }

  var current = Board.new((line_up + [fourth, samples.p_only("P", 0)]).map(it => board.Listing {
    reading: it,
    event: "A",
  }))

  earlier = lay_out(current, Assumptions { tolerance: each<Tolerance>(1.5, 2.1) })

  if each<Size?>(none, 0, 3, 4) is some(id) { current.move(id, none) }
  assumed = each(
    Assumptions {},
    Assumptions { tolerance: 2.1 },
    Assumptions { depth: 80 },
    Assumptions { p_speed: 6 },
    Assumptions { ratio: 1.8 },
  )

  fresh = arrange(current, assumed.ratio).lanes[0].location(assumed)
  expect lay_out(current, assumed, earlier.lanes).lanes[0].location(assumed) == fresh
}

// Each lane that has a time, with its event's name, that time and its location.
fn times_and_places(
  listed: [board.Listing],
  assumed: Assumptions,
) -> List<(Text, Moment, Location?)> {
  current = Board.new(listed)
  lay_out(current, assumed).lanes
    .filter_map(
      lane => (current.event_names[lane.event], try lane.agreed_time(), lane.location(assumed))
    )
    .sorted_by(found => found.0)
}

test "a lane's time and location are what they'd be without its P-only readings" (
  rows: List<(u8, u8, u8, Bool)>,
  assumed: Assumptions,
) {
  // Stations often clash, and times often tie.
  listed = rows.map(((event, station, when, is_full)) => {
    measured = samples.implying("S{station % 8}", Int(when % 8) * 400)
    board.Listing {
      reading: Reading {
        ..measured,
        latitude: -31.0 + F64(station) / 256.0,
        longitude: -71.0 + F64(when) / 256.0,
        s_time: if is_full { measured.s_time } else { none },
      },
      event: "E{event % 2}",
    }
  })

  expect times_and_places(listed, assumed)
    == times_and_places(listed.filter(it => it.reading.is_full()), assumed)
}
