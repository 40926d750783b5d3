import ./samples { board_of, home_names }

fn two_events() -> Board {
  board_of([("A", "X", 0), ("A", "Y", 0), ("B", "X", 9000), ("B", "Z", 9000), ("", "Y", 9000)])
}

test "readings start in the events that they're listed in" {
  expect home_names(two_events()) == "A A B B -"
  expect board_of([]).homes.is_empty()
}

test "a second reading from one station starts as a leftover" {
  expect home_names(board_of([("A", "X", 0), ("B", "X", 1), ("A", "X", 2)])) == "A B -"
}

test "a reading moves unless its station is taken" {
  var board = two_events()
  expect board.move(4, 0) fails StationTaken { holder: 1 }
  board.move(4, 1)
  board.move(0, none)
  board.move(1, 0)
  expect home_names(board) == "- A B B B"
}

test "readings from one station trade places" {
  var board = two_events()
  board.trade(0, 2)
  board.trade(4, 1)
  expect home_names(board) == "B - A B A"
}

test "each split gets a name of its own" {
  var board = two_events()
  _ = board.split(0, Set.of([1, 2]))
  _ = board.split(0, Set.of([0]))
  expect home_names(board) == "A.3 A.2 B B -"
}

test "in a merge, the target keeps its own reading from a shared station" {
  var board = two_events()
  board.merge(1, 0)
  expect home_names(board) == "A A - A -"
}

test "a merge into the leftovers takes all of one event, and nothing else" {
  var board = two_events()
  board.merge_into_leftovers(0)
  expect home_names(board) == "- - B B -"
}

test "a station's first full reading stays in its event, wherever the P-only ones are listed" {
  (stations, homes): (List<Text>, Str) = each(
    (["X P", "X"], "- A"),
    (["X", "X P"], "A -"),
    (["X P", "X P"], "A -"),
    (["X P", "X P", "X", "X", "X P"], "- - A - -"),
  )

  expect home_names(board_of(List.filled_by(stations.size, i => ("A", stations[i][..], i))))
    == homes
}

test "in a merge, the target's reading gives way only if it's P-only and the other is full" {
  (kept, arriving) = (each("X", "X P"), each("X", "X P"))
  var board = board_of([("A", kept, 0), ("B", arriving, 1), ("C", "X P", 2)])
  board.merge(1, 0)
  expect home_names(board) == if kept == "X P" and arriving == "X" { "- A C" } else { "A - C" }
}
