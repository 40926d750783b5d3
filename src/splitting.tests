import ./board { Board, Listing }
import ./layouts { group_by_event }
import ./reading { Reading }
import ./samples { lane_of }

test "the widest gap is found, and the first of equals" {
  expect row_after_widest_gap(lane_of([0, 300, 9000, 9100, 9200])) == 2
  expect row_after_widest_gap(lane_of([0, 100, 200])) == 1
  expect row_after_widest_gap(lane_of([0])) is none
}

test "in a cut, a P-only reading stays unless it agrees with the new lane, and more closely" {
  // Two earthquakes at one place, a second apart. The first may be a station short of a location.
  line_up = samples.board_in_a_line().readings.value
  is_first_located = each(true, false)
  first = line_up.filter(it => is_first_located or it.station != "S")
  second = line_up.map(it => Reading {
    ..it,
    station: "{it.station}2",
    p_time: it.p_time + 1s,
    s_time: it.s_time.map(s_time => s_time + 1s),
  })

  probe = Reading { ..line_up[1], station: "P", s_time: none }
  alone = group_by_event(samples.board_in_a_line(), 1.75).lanes[0]
  error = alone.offset(Entry { id: 0, reading: probe, implied: none }, Assumptions {})
    else panic("it's located")
  us = each(-500_001, -500_000, 500_000, 500_001, 2_500_000, 2_500_001)
  readings = first + second + [Reading { ..probe, p_time: probe.p_time - error + 1us * us }]
  lane = group_by_event(
    Board.new(readings.map(it => Listing { reading: it, event: "A" })),
    1.75,
  ).lanes[0]

  leaving = leaving_at(lane, first.size, Assumptions {})
  expect leaving.count(entry => entry.reading.is_full()) == 3
  expect leaving.any(entry => not entry.reading.is_full())
    == (us <= 2_500_000 and us >= if is_first_located { 500_001 } else { -500_000 })
}
