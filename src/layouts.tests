import ./assumptions { Tolerance }
import ./board { Listing }
import ./reading { Reading }
import ./samples { at, board_of }
import ./splitting

test "lanes and leftovers are in time order, and an emptied event has no lane" {
  var current = board_of([("A", "X", 9), ("B", "X", 5), ("C", "X", 7), ("", "X", 8)])
  current.move(2, none)
  layout = group_by_event(current, 1.75)
  expect layout.lanes.map(lane => lane.event) == [1, 0]
  expect layout.leftovers.map(entry => entry.id) == [2, 3]
}

test "every reading is in the one lane that the board gives it" (rows: List<(u8, u8, i16)>) {
  events: [Str] = ["", "A", "B", "C"]
  stations: [Str] = ["W", "X", "Y", "Z"]
  current = board_of(rows.map(row => (events[row.0 % 4], stations[row.1 % 4], Int(row.2))))
  layout = group_by_event(current, 1.75)

  var seen = List<(Int, EventId?, Moment?)>()
  for entry in layout.leftovers { seen.push((entry.id, none, entry.implied)) }
  for lane in layout.lanes {
    for entry in lane.entries { seen.push((entry.id, lane.event, entry.implied)) }
  }

  expect seen.sorted_by(row => row.0)
    == List.filled_by(rows.size, id => (id, current.homes[id], some(at(Int(rows[id].2)))))
}

test "P-only readings follow the full ones, and place only a lane that has no time" {
  layout = group_by_event(
    board_of([
      ("A", "W P", 2),
      ("A", "X", 9000),
      ("A", "Y P", -60_000),
      ("A", "Z", 9100),
      ("B", "X P", 5000),
      ("B", "Y P", 0),
      ("C", "X", 7999),
      ("", "X", 8001),
      ("", "Y P", 0),
      ("", "Z", 7999),
    ]),
    1.75,
  )

  expect layout.lanes.map(lane => lane.entries.map(entry => entry.id))
    == [[6], [5, 4], [1, 3, 2, 0]]
  expect layout.lanes.map(lane => lane.agreed_time()) == [at(7999), none, at(9000)]
  expect layout.lanes.map(lane => splitting.row_after_widest_gap(lane)) == [none, none, 1]
  expect layout.leftovers.map(entry => entry.id) == [9, 8, 7]
}

test "a lane's location is only reused if it would be found again" {
  // A fourth station is 2 s late, so the tolerance decides whether it counts.
  line_up = samples.board_in_a_line().readings.value
  fourth = Reading {
    ..line_up[1],
    station: "E",
    longitude: -70.5,
    p_time: line_up[1].p_time + 2s,
    s_time: line_up[1].s_time.map(s_time => s_time + 2s),
  }

  var current = Board.new((line_up + [fourth, samples.p_only("P", 0)]).map(it => Listing {
    reading: it,
    event: "A",
  }))

  earlier = group_and_locate(current, Assumptions { tolerance: each<Tolerance>(1.5, 2.1) })

  if each<Size?>(none, 0, 3, 4) is some(id) { current.move(id, none) }
  assumed = each(
    Assumptions {},
    Assumptions { tolerance: 2.1 },
    Assumptions { depth: 80 },
    Assumptions { p_speed: 6 },
    Assumptions { ratio: 1.8 },
  )

  fresh = group_by_event(current, assumed.ratio)
  reusing = group_and_locate(current, assumed, earlier.lanes)
  expect reusing.lanes[0].location(assumed) == fresh.lanes[0].location(assumed)
}
