test "each reading is shown with the time that it implies" {
  readings = [reading.parse("CO03", "0", "0", "2027-01-05T03:14:17Z", "2027-01-05T03:14:20Z")]
  var session = ui.Session.new((80, 24))
  frame = session.render((edit provider) => with ui.View = edit provider { show(readings) })
  expect frame.text().contains("CO03  2027-01-05T03:14:13")
}
