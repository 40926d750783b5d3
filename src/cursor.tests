import ./samples { board_of }

fn three_lanes() -> Layout {
  current = board_of([
    ("A", "X", 0),
    ("A", "Y", 9000),
    ("B", "X", 60_000),
    ("C", "X", 120_000),
    ("C", "Y", 129_000),
    ("", "Z", 1000),
    ("", "Z", 119_000),
  ])
  layouts.group_by_event(current, 1.75)
}

test "the cursor stops at the edges" {
  layout = three_lanes()
  var place = start(layout)
  place.go_down(layout, 10)
  expect place == Cursor { lane: 0, row: 1 }
  for _ in 0..5 { place.go_right(layout) }
  expect place == Cursor { lane: 2, row: 0 }
  for _ in 0..5 { place.go_left(layout) }
  place.go_down(layout, -10)
  expect place == Cursor { lane: none, row: 0 }
}

test "crossing to the leftovers and back stays at the same time" {
  layout = three_lanes()
  var place = find(layout, 3)
  place.cross(layout)
  expect place == find(layout, 6)
  place.cross(layout)
  expect place == Cursor { lane: 2, row: 0 }
}

test "the search for strays skips lanes that agree, and goes round" {
  layout = three_lanes()
  var place = start(layout)
  expect place.go_to_next_stray(layout, Assumptions {}) and place == find(layout, 4)
  expect place.go_to_next_stray(layout, Assumptions {}) and place == find(layout, 1)
  expect not place.go_to_next_stray(layout, Assumptions { tolerance: 9 })
    and place == find(layout, 1)
}

test "with no readings, the cursor stays where it is" {
  layout = layouts.group_by_event(board_of([]), 1.75)
  var place = start(layout)
  place.go_right(layout)
  place.go_down(layout, 1)
  place.go_to_last_lane(layout)
  expect place == start(layout) and place.entry(layout) is none
}
