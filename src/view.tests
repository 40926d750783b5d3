import extra/tui { Frame }
import ./assumptions { Assumptions }
import ./bulletin
import ./samples { board_of, example, example_with_p_only }
import ./screens { app_of, frame_after, panel, screen_after }

fn selection_after(typed: Str) -> Text {
  var state = app_of(example)
  ui.highlighted_text(frame_after(edit state, typed)).trim()
}

// It's above the two rows of keys, unless it has wrapped.
fn notice_row(frame: Frame) -> Text { frame.text().lines()[frame.rows - 3].trim() }

// Lanes

test "a mixed lane shows its time, its strays, and where the rest agree on" {
  screen = screen_after("")
  expect screen.contains("5 events, 4 leftovers │ 3 mixed")
  expect screen.contains("03:14:07.31  2027-01-05") and screen.contains("✗ 4 of 9 disagree")
  expect screen.contains("VA01   +8.14s ✗") and screen.contains("31.45S 71.96W")
}

test "a lane of two stations shows no location" {
  var state = App.new(board_of([("A", "X", 0), ("A", "Y", 0)]), Assumptions {})
  screen = frame_after(edit state, "").text()
  expect screen.contains("✓ 2 stations agree") and screen.contains("No location")
}

test "a location is shown just when the tolerance in force lets a third station agree" {
  (typed, tolerance_ms) = each(("-", 1400), ("", 1500), ("+", 1600))
  third_ms = each(1500, 1600)
  current = board_of([("A", "X", 0), ("A", "Y", 0), ("A", "Z", third_ms)], sites: [0, 1, 2])
  var state = App.new(current, Assumptions {})
  screen = frame_after(edit state, typed).text()
  expect screen.contains("No location") == (third_ms > tolerance_ms)
  expect screen.contains("W ") == (third_ms <= tolerance_ms)
}

test "the title, the search for strays and a drop's preview follow the tolerance" {
  (typed, is_within) = each(("-", false), ("+", true))
  ms = if is_within { 1600 } else { 1500 }
  var state = App.new(board_of([("A", "X", 0), ("A", "Y", ms), ("", "Z", ms)]), Assumptions {})
  screen = frame_after(edit state, "{typed}d").text()
  expect screen.contains(if is_within { "│ 0 mixed" } else { "│ 1 mixed" })
  expect screen.contains("Every lane agrees.") == is_within

  preview = frame_after(edit state, "\t l").text()
  expect preview.contains(if is_within { "within the tolerance" } else { "outside the tolerance" })
}

// Moving about, and the help

test "the keys move the selection" {
  expect selection_after("j\x1b[B") == "CO03   -0.08s"
  expect selection_after("\t") == "CO04  03:14:07.22 → A"
  expect selection_after("d").contains("CO04") and selection_after("d").contains("✗")
}

test "a wider screen shows more lanes" {
  var state = app_of(example)
  expect frame_after(edit state, "", (104, 24)).text().count("╭") == 4
  expect frame_after(edit state, "", (160, 24)).text().count("╭") == 6
}

test "the lanes scroll to keep the cursor in view" {
  expect screen_after("l").contains("╭ A ") and not screen_after("l").contains("╭ B ")
  expect screen_after("ll").contains("╭ B ") and screen_after("llh").contains("╭ B ")
  expect screen_after("\x1b[F").contains("lane 5/5")
}

test "a long lane scrolls, and says how much is out of sight" {
  stations = List.filled_by(50, i => "S{i}")
  var state = App.new(board_of(List.filled_by(50, i => ("A", stations[i][..], i))), Assumptions {})
  frame = frame_after(edit state, "j".repeat(49))
  expect ui.highlighted_text(frame).contains("S49") and frame.text().contains("↓ 0 more")
}

test "the help fits on the screen, and the key that closes it does nothing else" {
  expect screen_after("?").contains("solid within the tolerance.")
  expect screen_after("?").contains("can be wrong. With no location, it's unchecked.")
  expect screen_after("?")
    .contains("w q e    save the bulletin, quit, export the events as CSV for a map")
  expect not screen_after("?").contains("…")
  expect screen_after("?x") == screen_after("")
}

test "a screen of any size can be drawn, even with no readings" (columns: u8, rows: u8) {
  var state = each(app_of(example), App.new(board_of([]), Assumptions {}))
  expect frame_after(edit state, "lljj", (Int(columns), Int(rows))).rows == rows
}

test "the screen can be drawn after any keys" (choices: List<u8>) {
  useful = "hjkl\t  agxnscmmtdur".char_list()
  typed = choices.first_items(40).map(choice => "{useful[choice % useful.size]}").join("")
  expect screen_after(typed).contains("Leftovers")
}

// Suggestions

test "a suggestion is shown on the reading and under the lane" {
  expect screen_after("").contains("CO04  03:14:07.22 → A")
  expect screen_after("").contains("CO04   -0.09s leftover")
}

test "a lane counts all its suggestions, and shows the nearest three" {
  readings = """
    event,station,latitude,longitude,p_time,s_time
    A,X,-31,-71,2027-01-05T04:00:08.00Z,2027-01-05T04:00:14.00Z
    ,L1,-31,-71,2027-01-05T04:00:08.50Z,2027-01-05T04:00:14.50Z
    ,L2,-31,-71,2027-01-05T04:00:07.60Z,2027-01-05T04:00:13.60Z
    ,L3,-31,-71,2027-01-05T04:00:08.30Z,2027-01-05T04:00:14.30Z
    ,L4,-31,-71,2027-01-05T04:00:07.80Z,2027-01-05T04:00:13.80Z
    """

  expect panel(screen_after("", readings), "A").last_items(4)
    == ["Suggested (4)", "L4 -0.20s leftover", "L3 +0.30s leftover", "L2 -0.40s leftover"]
  expect screen_after("gggg\t", readings).contains("There are no leftovers.")
}

test "the suggestions on the screen follow the tolerance" {
  current = board_of([("A", "X", 0), ("", "NEAR", 1500), ("", "FAR", 1600)])
  for (typed, expected) in [("-", 0), ("", 1), ("+", 2)] {
    var state = App.new(current, Assumptions {})
    screen = frame_after(edit state, typed).text()
    expect screen.count("→ A") == expected and screen.count("s leftover") == expected
  }
}

// Changes

test "a carried reading shows how it would fit" {
  expect screen_after("\t l").contains("Carrying CO04 to A: -0.09s, within the tolerance.")
  expect screen_after("\tj l").contains("outside the tolerance. Station taken: t trades.")
}

test "a merge shows what it would do" {
  expect screen_after("lml").contains("Merging C into B: 0.18s apart.")
  expect screen_after("ml").contains("3 readings would be left over.")
}

test "a merge into the leftovers says that it ends the event" {
  expect screen_after("m\t").contains("Merging A into the leftovers, which ends the event.")

  merged = screen_after("m\tm")
  expect merged.contains("Merged A into the leftovers.")
  expect merged.contains("4 events, 13 leftovers │ 2 mixed")
}

test "a reading starts a lane just once, and that's undone and redone" {
  for (typed, notice, events) in [
    ("n", "Started new with CO02.", 6),
    ("nn", "This reading already has a lane to itself.", 6),
    ("nnu", "Undone.", 5),
    ("nnur", "Redone.", 6),
  ] {
    screen = screen_after(typed)
    expect screen.contains(notice) and screen.starts_with(" {events} events, ")
    expect screen.contains("unsaved") == (events == 6)
  }
}

test "a key that does nothing says why, and leaves nothing unsaved" {
  (typed, why) = each(
    ("  ", "CO02 is already in A."),
    ("\tx", "CO04 is already in the leftovers."),
    ("\tg", "Go to an event's lane first."),
    ("\ts", "Go to an event's lane first."),
    ("\tc", "Go to an event's lane first."),
    ("\tm", "Go to an event's lane first."),
    ("c", "The cut goes above the cursor, so move down first."),
    ("mm", "Choose another lane to merge into."),
  )

  var state = app_of(example)
  frame = frame_after(edit state, typed)
  expect notice_row(frame) == why and not frame.text().contains("unsaved")
  expect (frame.text().lines()[frame.rows - 4].trim() == "Merging A into which lane?")
    == (typed == "mm")
}

// Long names and codes

test "the arrows to two halves of a lane differ, and the notice's row has the whole name" {
  var state = app_of(example.replace("\nA,", "\ncsn2027ablkqe,"))
  first = frame_after(edit state, "shh")
  expect ui.highlighted_text(first).trim() == "CO04  03:14:07.22 → …kqe"
  expect notice_row(first) == "Suggested for csn2027ablkqe."

  second = frame_after(edit state, "j")
  expect ui.highlighted_text(second).trim() == "CO02  03:14:16.07 → …e.2"
  expect notice_row(second) == "Suggested for csn2027ablkqe.2."
}

test "the notice's row names the selected reading's arrow, while she browses with no notice" (
  choices: List<u8>,
) {
  useful = "hhjjkl\t\t sxmdu?q".char_list()
  var state = app_of(example)
  for choice in choices.first_items(20) {
    frame = frame_after(edit state, "{useful[choice % useful.size]}")
    if not state.notice.is_empty() {
      expect notice_row(frame) == state.notice
    } else if state.mode is :browsing and ui.highlighted_text(frame).cut_text("→").1 is some(name) {
      // A lane that has been split twice has too long a name for a leftover's arrow.
      shown = name.trim()
      meant = state.board.event_names.filter(whole => {
        if shown.strip_prefix("…") is some(end) { whole.ends_with(end) } else { whole == shown }
      })

      expect meant.any(whole => notice_row(frame) == "Suggested for {whole}.")
    } else {
      expect notice_row(frame) == ""
    }
  }
}

test "the notice's row has the whole name of a lane that has been split twice" {
  var state = app_of(example)
  frame = frame_after(edit state, "ss\t")
  expect ui.highlighted_text(frame).trim().ends_with("→ …2.2")
  expect notice_row(frame) == "Suggested for A.2.2."
}

test "a long title keeps its end, and the bulletin has the whole name" {
  name = "smi:org.gfz-potsdam.de/geofon/gfz2027ablk"
  var state = app_of(example.replace("\nA,", "\n{name},"))
  screen = frame_after(edit state, "shh").text()
  expect screen.contains("╭ ….de/geofon/gfz2027ablk ")
    and screen.contains("╭ …e/geofon/gfz2027ablk.2 ")

  text = bulletin.write(state.board.value, state.assumed)
  expect text.contains("Event {name}\n") and text.contains("Event {name}.2\n")
}

test "a long code doesn't push the arrow off its row" {
  var state = app_of(example.replace("CO04", "C1.CO04.00.HHZ"))
  expect ui.highlighted_text(frame_after(edit state, "\t")).trim() == "C1.CO04.00.HHZ → A"
}

// P-only readings

test "a lane with only P waves has no time, and can't be split at a gap" {
  screen = screen_after("llls", example_with_p_only)
  expect screen.contains("No time without S") and screen.contains("CO06 P unchecked")
  expect screen.contains("It takes two readings with an S time") and not screen.contains("unsaved")
  expect screen.contains("CO06  P 03:18:00.00  no S  on 2027-01-05")
}

test "unchecked readings are left out of a lane's verdict" {
  (second, verdict) = each(("Y P", "1 station, unchecked"), ("Y", "✗ 1 of 2 disagrees"))
  var state =
    App.new(board_of([("A", "X", 0), ("A", second, 9000), ("A", "Z P", 0)]), Assumptions {})
  expect frame_after(edit state, "").text().contains(verdict)
}

test "nothing is compared with a lane that has no time" {
  expect screen_after("ll l", example_with_p_only)
    .contains("Carrying CO05 to F: it can't be checked there. Station taken: t trades.")
  expect screen_after("lllmh", example_with_p_only)
    .contains("Merging F into B: no times to compare. 2 readings would be left over.")
}

test "a P-only reading that's checked has a dot, a distance and an implied time" {
  screen = screen_after("j".repeat(9), example_with_p_only)
  expect screen.contains("│◆┈┈")
  expect screen.contains(
    "MT05  P 03:14:41.60  no S  245 km away  implies 03:14:03.88 on 2027-01-05"
  )
}

test "a P-only row keeps its mark when it has to lose its time" {
  var state = app_of(example_with_p_only.replace("\nD,", "\ncsn2027ablkqe,"))
  expect ui.highlighted_text(frame_after(edit state, "\tjjj")).trim() == "VA03 P → csn2027ablkqe"
}

test "P-only readings are checked where there's a location, and suggested where they agree" {
  expect screen_after("", example_with_p_only).contains("6 events, 5 leftovers │ 3 mixed")
  for at, name in ["A", "C", "B", "F", "D", "E"] {
    expect screen_after("{"l".repeat(at)}m", example_with_p_only)
      .contains("Merging {name} into which lane?")
  }

  first = panel(screen_after("j".repeat(10), example_with_p_only), "A")
  expect first[..3] == ["03:14:07.31 2027-01-05", "✗ 5 of 11 disagree", "31.45S 71.96W"]
  expect first.join("|").contains("|MT05 P -3.43s ✗|CO01 P +0.28s|↑ 3 ↓ 0 more|")

  screen = screen_after("lll", example_with_p_only)
  expect panel(screen, "B")[1..8] == [
    "✓ 2 stations agree",
    "No location until",
    "3 stations agree",
    "CO05 +0.00s",
    "CO06 +0.32s",
    "CO02 P unchecked",
    "CO04 P unchecked → C",
  ]
  expect panel(screen, "F") == [
    "No time without S", "No location until", "3 stations agree",
    "CO06 P unchecked", "CO05 P unchecked", "GO04 P unchecked",
  ]
  expect panel(screen, "Leftovers")[3] == "VA03 P 03:19:29.90 → D"
}

test "a P-only reading that's carried shows its offset, or that it can't be checked" {
  expect screen_after("\tjjj lh", example_with_p_only)
    .contains("Carrying VA03 to D: +0.64s, within the tolerance.")
  expect screen_after("\tjjj lhhh", example_with_p_only)
    .contains("Carrying VA03 to B: it can't be checked there.")
}

test "both kinds are suggested together, and a P-only reading doesn't shift the lane's time" {
  expect panel(screen_after("l", example_with_p_only), "C").last_items(3)
    == ["Suggested (2)", "CO01 +0.19s leftover", "CO04 P +0.51s in B"]

  grabbed = panel(screen_after("lgg", example_with_p_only), "C")
  expect grabbed[..2] == ["03:16:41.27 2027-01-05", "✓ 5 stations agree"]
  expect grabbed.has("CO01 +0.19s") and grabbed.last() == "CO04 P +0.52s"
}

test "a P-only reading's arrow goes with the lane's location, and comes back with it" {
  expect panel(screen_after("lx", example_with_p_only), "C").has("No location until")
  expect panel(screen_after("lxll", example_with_p_only), "B").has("CO04 P unchecked")
  expect panel(screen_after("lxul", example_with_p_only), "B").has("CO04 P unchecked → C")

  narrow = screen_after("-".repeat(12) + "ll", example_with_p_only)
  expect panel(narrow, "C").has("No location until") and panel(narrow, "B").has("CO04 P unchecked")
  expect panel(narrow, "Leftovers").has("VA03 P 03:19:29.90")
}

test "a merge leaves a P-only reading over for a full one, and checks the rest" {
  expect screen_after("lml", example_with_p_only).contains("1 reading would be left over.")

  screen = screen_after("lmlm", example_with_p_only)
  expect screen.contains("5 events, 6 leftovers")
    and panel(screen, "Leftovers").has("CO02 P 03:16:56.30")
  merged = panel(screen, "B")
  expect merged[..2] == ["03:16:41.45 2027-01-05", "✓ 6 stations agree"]
  expect merged.has("CO04 P +0.53s") and merged.count(row => row.starts_with("CO02 ")) == 1
}

test "of a lane's two places, a P-only reading is checked against the one that suits it better" {
  readings = samples.on_one_meridian + """
    L,E1,-31,-70.5,2027-01-05T04:00:22.30Z,
    L,E2,-31,-70.4,2027-01-05T04:00:07.00Z,
    L,E3,-31,-70.3,2027-01-05T04:00:15.00Z,
    """

  screen = screen_after("d", readings)
  expect screen.contains("31.00S 72.00W") and screen.contains("31.00S 70.00W")
  expect panel(screen, "L").last_items(3) == ["E2 P -0.02s", "E3 P +9.16s ✗", "E1 P +0.01s"]
  expect screen.contains("1 mixed") and screen.contains("\nE3  P 04:00:15.00")

  without = screen_after("x", readings)
  expect panel(without, "Leftovers")[0].starts_with("N ") and without.contains("0 mixed")
  expect panel(without, "L").last_items(5)[..3]
    == ["E2 P unchecked", "E3 P unchecked", "E1 P unchecked"]
}

test "a split sends each P-only reading to the half that it agrees with, and one u undoes it" {
  split = each("s", "jjjjjc")
  screen = screen_after(split, example_with_p_only)
  (first, second) = (panel(screen, "A"), panel(screen, "A.2"))
  expect first[1] == "✓ 6 stations agree" and first[9] == "CO01 P +0.35s"
  expect second[..3] == ["03:14:15.95 2027-01-05", "✓ 5 stations agree", "32.18S 71.78W"]
  expect second[8] == "MT05 P -0.07s" and screen.contains("Split 5 readings off A, as A.2.")

  undone = screen_after("{split}u", example_with_p_only)
  expect undone.contains("✗ 5 of 11 disagree") and not undone.contains("unsaved")
}

test "a cut at a P-only row takes that row and those below it" {
  cut = panel(screen_after("{"j".repeat(9)}c", example_with_p_only), "A.2")
  expect cut[0] == "No time without S" and cut[3..] == ["MT05 P unchecked", "CO01 P unchecked → A"]
}
