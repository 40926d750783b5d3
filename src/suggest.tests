import ./assumptions { Tolerance }
import ./samples { board_of }

fn layout_of(rows: [(Str, Str, Int)]) -> Layout { layouts.group_by_event(board_of(rows), 1.75) }

fn stations_suggested(layout: Layout, lane: Size, tolerance: Tolerance) -> Text {
  readings_for(layout.lanes[lane], layout, Assumptions { tolerance })
    .map(entry => Text(entry.reading.station))
    .join(" ")
}

test "leftovers are suggested up to the tolerance, nearest first" {
  layout =
    layout_of([("A", "X", 0), ("", "P", -1501), ("", "Q", -1500), ("", "R", 200), ("", "S", 1501)])
  expect stations_suggested(layout, 0, 1.5) == "R Q"
  expect stations_suggested(layout, 0, 1.51) == "R Q P S"
  expect stations_suggested(layout, 0, 0) == ""
}

test "a reading isn't suggested for a lane that has its station" {
  layout = layout_of([("A", "X", 0), ("", "X", 0)])
  expect stations_suggested(layout, 0, 1.5) == ""
  expect lane_for(layout.leftovers[0], layout.lanes, Assumptions {}) is none
}

test "another lane's stray is suggested, but not a reading that agrees where it is" {
  layout =
    layout_of([("A", "V", 0), ("A", "W", 1000), ("A", "X", 0), ("A", "Y", 2400), ("B", "Z", 2000)])
  expect stations_suggested(layout, 1, 1.5) == "Y"
}

test "the nearer of two lanes is suggested, and the earlier in a tie" {
  layout =
    layout_of([("A", "X", 0), ("B", "X", 1000), ("", "Y", 400), ("", "Y", 500), ("", "Y", 600)])
  expect layout.leftovers.map(entry => lane_for(entry, layout.lanes, Assumptions {})) == [0, 0, 1]
}

test "the same time on another day is never suggested" {
  expect stations_suggested(layout_of([("A", "X", 0), ("", "Y", 86_400_000)]), 0, 3600) == ""
}
