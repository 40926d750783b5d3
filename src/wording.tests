import ./samples { lane_of }

test "an offset is rounded away from zero" {
  lane = lane_of([-1501, 0, 1500])
  expect lane.entries.map(entry => offset(lane, entry, Assumptions {}))
    == ["-1.51s", "+0.00s", "+1.50s"]
}
