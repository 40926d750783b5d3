import ./samples { home_names, implying }

fn listed(event: Text?, station: Str, ms: Int) -> Listing {
  Listing { reading: implying(station, ms), event }
}

test "a clean file needs no notice" {
  (built, notice) = to_board([listed("A", "X", 0), listed("B", "X", 1), listed(none, "Y", 0)])
  expect home_names(built) == "A B -" and notice == ""
}

test "a reading that's listed in two events stays in the first" {
  (built, notice) = to_board([listed(none, "X", 0), listed("A", "X", 0), listed("B", "X", 0)])
  expect home_names(built) == "A" and notice == "Read 2 repeated rows only once."
}

test "the analyst is told of a station's second reading in an event" {
  (built, notice) = to_board([listed("A", "X", 0), listed("A", "X", 9000)])
  expect home_names(built) == "A -"
  expect notice == "Left over 1 reading whose event already had that station."
}

test "a name is trimmed, and has to fit on a line" {
  expect event_name(" Illapel 1 ", 2) == "Illapel 1" and event_name("  ", 2) is none
  expect event_name(each("a\nb", "a\rb", "a\x1b[2J"), 2) fails BadLine { line: 2, .. }
}
