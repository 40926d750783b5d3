import ./assumptions { Assumptions }
import ./model { Change, Start, grouping }
import ./samples { board_of, home_names }

const escape = "\x1b"

// A has a stray from station Z, which belongs in B. B has a stray from X, and a leftover suits it.
fn tangled() -> App {
  current = board_of([
    ("A", "V", 0),
    ("A", "X", 100),
    ("A", "Z", 9000),
    ("B", "X", 50),
    ("B", "V", 9100),
    ("B", "W", 9200),
    ("", "Y", 9300),
  ])
  App.new(current, Assumptions {})
}

fn type_into(edit state: App, typed: Str) -> ui.Session {
  var session = ui.Session.new((80, 24))
  session.send_keys(typed, uses_alt: false)
  _ = session.render((edit provider) => with ui.View = edit provider { _ = handle(edit state) })
  session
}

fn after(typed: Str) -> App {
  var state = tangled()
  _ = type_into(edit state, typed)
  state
}

fn homes_after(typed: Str) -> Text { home_names(after(typed).board.value) }

test "a reading is carried to another lane, and the cursor goes with it" {
  expect homes_after("jj l ") == "A A B B B B -"
  expect after("jj l ").selected()?.id == 2 and after("jj l ").notice == "Moved Z to B."
  expect homes_after(" \t\r") == "- A A B B B -"
}

test "putting a reading back changes nothing" {
  expect homes_after("jj l{escape}") == homes_after("") and after("jj l{escape}").mode is :browsing
  expect after("  u").notice == "There's nothing to undo."
}

test "a drop on a taken station is refused, and the two can trade instead" {
  refused = after("j l ")
  expect refused.notice == "B already has a reading from X." and refused.mode is :carrying(1)
  expect homes_after("j l ") == homes_after("")
  expect homes_after("j l t") == "A B A A B B -"
  expect after("j t").notice == "There's nothing to trade with here."
}

test "a suggestion is accepted from either end" {
  expect homes_after("jja") == "A A B B B B -"
  expect homes_after("\ta") == "A A A B B B B"
  expect homes_after("lgg") == "A A B B B B B"
  expect after("lggg").notice == "No reading is suggested for this lane."
  expect after("a").notice == "No lane is suggested for this reading."
}

test "x works down a lane, which goes when it's empty" {
  expect homes_after("xx") == "- - A B B B -"
  expect after("xxx").layout.lanes.size == 1 and after("xxx").cursor.lane is none
}

test "changes are undone and redone, until a new one is made" {
  expect homes_after("xxuu") == homes_after("") and homes_after("xxuur") == homes_after("x")
  expect after("xxuuxr").notice == "There's nothing to redo."
}

test "a lane splits at its widest gap, or above the cursor" {
  expect homes_after("s") == "A A A.2 B B B -"
  expect homes_after("jc") == "A A.2 A.2 B B B -"
  expect homes_after(each("c", "\ts", "\tc", "\tm ")) == homes_after("")
  expect after("ss").notice == "One reading can't be split."
}

test "a reading starts a lane of its own, once" {
  expect homes_after("\tnn") == "A A A B B B new"
  expect homes_after("\tnhn") == "A A A new.2 B B new"
}

test "a merge says how many readings it left over" {
  expect homes_after("mlm") == "- - B B B B -"
  expect after("mlm").notice == "Merged A into B. Left over 2 readings whose station was taken."
  expect homes_after("smh ") == "A A A B B B -"
  expect homes_after(each("mm", "ml{escape}")) == homes_after("")
}

test "a merge counts a P-only reading that gives way, and the cursor stays in the lane" {
  var state = App.new(board_of([("A", "X", 0), ("B", "X P", 0), ("", "Y", 0)]), Assumptions {})
  _ = type_into(edit state, "mlm")
  expect home_names(state.board.value) == "B - -" and state.selected()?.id == 0
  expect state.notice == "Merged A into B. Left over 1 reading whose station was taken."
}

test "a lane that's merged into the leftovers ends, even if there were none" {
  expect homes_after("m\tm") == "- - - B B B -"
  expect homes_after("\tam\tm") == "A A A - - - -"
}

test "whatever is typed, the rules hold and undo leads back to the start" (choices: List<u8>) {
  var state = tangled()
  useful = "hjkl\t  agxnscmmtdur{escape}".char_list()
  for choice in choices {
    _ = type_into(edit state, "{useful[choice % useful.size]}")

    var ids = state.layout.leftovers.map(entry => entry.id)
    for lane in state.layout.lanes {
      expect Set.of(lane.entries.map(entry => Text(entry.reading.station))).size
        == lane.entries.size
      ids.extend(lane.entries.map(entry => entry.id))
    }

    expect ids.sorted() == [0, 1, 2, 3, 4, 5, 6]
    names = state.layout.lanes.map(lane => state.board.event_names[lane.event])
    expect Set.of(names).size == names.size
    expect state.selected() is not none or state.layout.leftovers.is_empty()
  }

  _ = type_into(edit state, escape + "u".repeat(choices.size))
  expect home_names(state.board.value) == homes_after("")
}

test "the tolerance changes by tenths, down to zero, and suggestions follow it" {
  expect after("++-").assumed.tolerance == 1.6
  expect after("-".repeat(16)).assumed.tolerance == 0
  expect after("-".repeat(16)).notice == "The tolerance can't go any further."
  expect homes_after("-".repeat(13) + "\ta") == "A A A B B B B"
  expect homes_after("-".repeat(14) + "\ta") == homes_after("")
}

test "g grabs by the tolerance that's in force" {
  // Z is 0.1 s from B's time, and once Z has joined, Y is 0.3 s from it.
  expect homes_after("-".repeat(12) + "lgg") == "A A B B B B B"
  expect homes_after("-".repeat(13) + "lgg") == "A A B B B B -"
  expect homes_after("-".repeat(14) + "lgg") == "A A B B B B -"
  expect homes_after("-".repeat(15) + "lgg") == homes_after("")

  // Y is 9.2 s from A's time.
  expect homes_after("+".repeat(76) + "g") == homes_after("")
  expect homes_after("+".repeat(77) + "g") == "A A A B B B A"
}

test "the cursor goes by pages, and to the first lane or the last" {
  stations = List.filled_by(25, i => "S{i}")
  rows = List.filled_by(25, i => ("A", stations[i][..], i)) + [("B", "X", 9000)]
  (page_up, page_down, home, end) = ("\x1b[5~", "\x1b[6~", "\x1b[H", "\x1b[F")
  var state = App.new(board_of(rows), Assumptions {})
  for (key, id) in [
    (page_down, 10),
    (page_down, 20),
    ("k", 19),
    (page_up, 9),
    (end, 25),
    (home, 0),
  ] {
    _ = type_into(edit state, key)
    expect state.selected()?.id == id
  }
}

test "Delete leaves a reading over, and Esc answers no to quitting" {
  expect homes_after("\x1b[3~") == homes_after("x")
  expect after("xq").mode is :confirming_quit and after("xq{escape}").mode is :browsing
}

test "a key that needs a reading does nothing where there's none" {
  var state = App.new(board_of([("A", "X", 0)]), Assumptions {})
  _ = type_into(edit state, "\t" + each(" ", "a", "g", "x", "n", "s", "c", "m"))
  expect state.mode is :browsing and not state.has_unsaved_work()
}

fn type_at(edit state: App, id: u8, typed: Str) {
  state.cursor = cursor.find(state.layout.value, Int(id) % state.board.homes.size)
  _ = type_into(edit state, typed)
}

fn type_change(edit state: App, change: Change) {
  match change {
    :carry(id, to) | :trade(id, to) => {
      type_at(edit state, id, " ")
      type_at(edit state, to, if change is :carry(_, _) { " " } else { "t" })
    }
    :merge(id, to) => {
      type_at(edit state, id, "m")
      if state.mode is :merging(_) { type_at(edit state, to, "m") }
    }
    :accept(id) => type_at(edit state, id, "a")
    :grab(id) => type_at(edit state, id, "g")
    :leave_over(id) => type_at(edit state, id, "x")
    :start_lane(id) => type_at(edit state, id, "n")
    :split(id) => type_at(edit state, id, "s")
    :cut(id) => type_at(edit state, id, "c")
  }

  _ = type_into(edit state, escape)  // A refused reading or lane is still in her hand.
}

type Step = change(Change) | undo | redo | widen | narrow

// Generated steps seldom leave both halves of a lane with a location.
test "every cut of a lane that has all the readings does what the model does" {
  start = Start {
    rows: [(0, 0); 8],
    p_only_rows: [some((0, 0)); 4],
    tolerance: each(0, 5, 8, 13, 20, 35),
    is_crowded: true,
  }

  change = Change.cut(u8(each(0..12)))
  var state = App.new(start.board(), start.assumed()), plain = start.model()
  type_change(edit state, change)
  plain.apply(change)
  expect grouping(state.board.homes.map(home => home.map(event => Int(event))))
    == grouping(plain.homes)
}

test "the keys do just what the model does" (start: Start, steps: List<Step>) {
  var state = App.new(start.board(), start.assumed()), plain = start.model()

  // Every version so far, and the one that's showing.
  var history: List<List<Int?>> = [plain.homes], now = 0
  for step in steps {
    match step {
      :change(change) => {
        type_change(edit state, change)
        plain.apply(change)
        if plain.homes != history[now] {
          history = history[..=now] + [plain.homes]
          now += 1
        }
      }
      :undo | :redo => {
        _ = type_into(edit state, if step is :undo { "u" } else { "r" })
        now = (now + if step is :undo { -1 } else { 1 }).clamp(0, history.size - 1)
        plain.homes = history[now]
      }
      :widen | :narrow => {
        _ = type_into(edit state, if step is :widen { "+" } else { "-" })
        plain.tolerance_ms = max(plain.tolerance_ms + if step is :widen { 100 } else { -100 }, 0)
      }
    }

    homes = state.board.homes.map(home => home.map(event => Int(event)))
    expect grouping(homes) == grouping(plain.homes)
    expect state.assumed.tolerance.units * 10 == plain.tolerance_ms
    expect state.mixed_count
      == plain.events().count(event => plain.members(event).any(id => plain.is_stray(id)))
  }
}
