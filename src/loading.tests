import server/scenarios { run_command, start_command, write_file }
import ./machine {
  deep_readings, finish, notice_at_start, on_machine, press, readings, saved, saved_row,
  saved_words, screen, start,
}
import ./samples { example }
import ./screens { panel }

fn joined(first: Int, last: Int) -> Text {
  "Lines {first} to {last} were read as one row, so readings may be missing."
}

fn differs(station: Str) -> Text { "{station} has different coordinates in different rows." }

const cut_short = "The last line has no line break, so it may be cut short."

// The example with a last column, which has `note` on these lines and is otherwise blank.
fn example_with_notes(note: Str, noted_lines: [Int]) -> Text {
  lines = example.lines()
  var text = "{lines[0]},note\n"
  for at in 1..lines.size {
    text.add("{lines[at]},{if noted_lines.has(at + 1) { note } else { "" }}\n")
  }

  text
}

// Gives lines of the example other latitudes.
fn with_latitudes(text: Str, latitudes: [(Int, Str)]) -> Text {
  var rows = text.lines().map(line => line.split(',').list())
  for (line, latitude) in latitudes { rows[line - 1][2] = latitude }
  rows.map(cells => "{cells.join(",")}\n").join("")
}

// What a line has in a column that's ignored.
table Note     | cell: Str | opens_or_closes: Bool {
  blank        | ""        | false
  ditto        | "\""      | true
  empty_quotes | "\"\""    | false
  three_quotes | "\"\"\""  | true
}

type RowEdit = keep | delete | move | repeat

const heading = "event,station,latitude,longitude,p_time,s_time"

// Rows that are all from one station. The loose one is the second reading, with no event.
table RowOfX | line: Str {
  first      | "A,X,-31,-71,2027-01-05T04:00:08Z,2027-01-05T04:00:14Z"
  second     | "A,X,-31,-71,2027-01-05T04:00:17Z,2027-01-05T04:00:23Z"
  third      | "A,X,-31,-71,2027-01-05T04:00:26Z,2027-01-05T04:00:32Z"
  p_only     | "A,X,-31,-71,2027-01-05T04:00:05Z,"
  loose      | ",X,-31,-71,2027-01-05T04:00:17Z,2027-01-05T04:00:23Z"
}

fn file_of_x(rows: [RowOfX]) -> Text { "{heading}\n{rows.map(row => row.line).join("\n")}\n" }

// Opens the files, expects one event, and quits. Returns the rows of the leftovers.
fn leftovers_beside_one_event(arguments: Str, count: Int) -> List<Text> {
  program = start_command(arguments, has_terminal: true)
  press(program, "", " 1 event, {count.with_noun("leftover")} │")
  rows = panel(screen(program), "Leftovers ({count})")
  finish(program, "q")
  rows
}

// Files that are refused

test "a file that can't be used is reported" with scenarios {
  on_machine(() => {
    write_file("bad.csv", readings.replace("14:27", "14:20"))
    bad = run_command("bad.csv")
    expect bad.exit_code == 1
    expect bad.stderr.contains("line 3: the S wave must arrive after the P wave")

    missing = run_command("missing.csv")
    expect missing.exit_code == 1 and missing.stderr.contains("no such file")
  })
}

test "an S time that isn't blank has to be a time, and its column has to be there" with scenarios {
  on_machine(() => {
    (text, message) = each(
      (readings.replace("2027-01-05T03:14:27Z", "none"), "line 3: the S time must look like"),
      (readings.replace("s_time", "note"), "line 1: there's no column called s_time"),
    )

    write_file("bad.csv", text)
    ended = run_command("bad.csv out.txt")
    expect ended.exit_code == 1 and ended.stderr.contains(message)
  })
}

test "a damaged bulletin isn't loaded, so it can't be saved without its readings" with scenarios {
  on_machine(() => {
    finish(start("readings.csv out.txt"), "wq")
    damaged = saved().replace(each("End of bulletin", "03:14:27", "Event"), "?")
    write_file("out.txt", damaged)
    ended = run_command("out.txt")
    expect ended.exit_code == 1 and ended.stderr.contains(", line ") and saved() == damaged
  })
}

// Joined lines

test "she's told when ditto marks have made one row of several lines" with scenarios {
  on_machine(() => {
    (text, count, notice) = each(
      (example_with_notes("\"", [3, 4]), 27, joined(3, 4)),
      (example_with_notes("\"", [3, 10]), 21, joined(3, 10)),
      (example_with_notes("\"", [3, 4, 13, 15]), 25, joined(3, 4)),
      (example_with_notes("\"late, weak\"", [3]), 28, Text("")),
    )

    write_file("noted.csv", text.replace("\n", each("\n", "\r\n")))
    expect notice_at_start("noted.csv out.txt") == notice
    finish(start("noted.csv out.txt"), "wq")
    expect saved().contains("Totals: {count} readings, ") and notice_at_start("out.txt") == ""
  })
}

test "any lines that become one row are named, wherever they are" (
  notes: [(Note, Bool); 6],
  is_column_first: Bool,
  has_crlf: Bool,
) with scenarios {
  on_machine(() => {
    // The heading can have a note too, and any line can have an empty one after it.
    var lines = List<Text>(), marked = List<Int>()
    for at, (note, has_gap) in notes {
      row = example.lines()[at]
      lines.push(if is_column_first { "{note.cell},{row}" } else { "{row},{note.cell}" })
      if note.opens_or_closes { marked.push(lines.size) }
      if has_gap { lines.push("") }
    }

    line_break = if has_crlf { "\r\n" } else { "\n" }
    write_file("noted.csv", lines.join(line_break) + line_break)

    // A note that's never closed is refused, and so is one that swallows the columns' names.
    if marked.size % 2 == 1 or is_column_first and marked.has(1) {
      expect run_command("noted.csv out.txt").stderr.contains("noted.csv, line ")
    } else {
      expect notice_at_start("noted.csv out.txt")
        == if marked.is_empty() { "" } else { joined(marked[0], marked[1]) }
    }
  })
}

// Different coordinates

test "she's told of a lost minus sign, which is kept, and is told again on reopening"
    with scenarios {
  on_machine(() => {
    write_file("typo.csv", with_latitudes(example, [(3, "31.20")]))
    expect notice_at_start("typo.csv out.txt") == differs("CO02")
    finish(start("typo.csv out.txt"), "wq")
    expect saved_words("CO02")[1] == "31.2" and notice_at_start("out.txt") == differs("CO02")
  })
}

test "the station that's furthest out is named, if that's over 1 km" with scenarios {
  on_machine(() => {
    (text, notice) = each(
      (with_latitudes(example, [(3, "-31.205")]), Text("")),
      (with_latitudes(example, [(2, "-30.76")]), differs("CO06")),
      (with_latitudes(example, [(2, "-30.76"), (3, "31.20")]), differs("CO02")),
    )

    write_file("typo.csv", text)
    expect notice_at_start("typo.csv out.txt") == notice
  })
}

// Repeated rows, and readings that are left over

test "she's told how many readings were left over, with or without repeated rows" with scenarios {
  on_machine(() => {
    one = "Left over 1 reading whose event already had that station."
    two = "Left over 2 readings whose event already had that station."
    (rows, count, notice) = each<(List<RowOfX>, Int, Text)>(
      ([:first, :second], 1, one),
      ([:first, :second, :third], 2, two),
      ([:first, :first, :first, :second], 1, "Read 2 repeated rows only once. {one}"),
      ([:first, :first, :second, :third], 2, "Read 1 repeated row only once. {two}"),
      ([:first, :loose], 1, ""),
    )

    write_file("x.csv", file_of_x(rows))
    expect notice_at_start("x.csv out.txt") == notice
    expect leftovers_beside_one_event("x.csv out.txt", count).size == count
  })
}

test "repeated rows that leave nothing over are told of as just that" {
  (first, p_only) = (RowOfX.first.line, RowOfX.p_only.line.trim_prefix("A"))
  (rows, notice) = each<(List<Text>, Text)>(
    ([first.trim_prefix("A"), first, first.replace("A,", "B,")], "Read 2 repeated rows only once."),
    ([p_only, p_only.replace(":05Z", ":06Z"), p_only], "Read 1 repeated row only once."),
    ([first, first.replace("-31", "-32")], "{differs("X")} Read 1 repeated row only once."),
  )

  expect load("{heading}\n{rows.join("\n")}\n").notice == notice
}

test "she's told of a P-only reading that's left over for a later full one" with scenarios {
  on_machine(() => {
    write_file("x.csv", file_of_x([:p_only, :first]))
    expect notice_at_start("x.csv out.txt")
      == "Left over 1 reading whose event already had that station."
    expect leftovers_beside_one_event("x.csv out.txt", 1) == ["X P 04:00:05.00"]
  })
}

test "she's told when a bulletin's row was moved to an event that has its station" with scenarios {
  on_machine(() => {
    write_file("x.csv", file_of_x([:first, :loose]))
    finish(start_command("x.csv out.txt", has_terminal: true), "wq")
    [in_event, leftover] = saved()
        .lines()
        .filter(line => line.starts_with("  X "))
        .map(it => "{it}\n")
      else panic("it has two readings")
    write_file("out.txt", saved().replace(leftover, "").replace(in_event, in_event + leftover))
    expect notice_at_start("out.txt") == "Left over 1 reading whose event already had that station."

    // A full reading is listed by its implied time.
    expect leftovers_beside_one_event("out.txt", 1) == ["X 04:00:09.00"]
  })
}

test "she's told of rows that couldn't stay as listed, and each is saved once" with scenarios {
  on_machine(() => {
    write_file(
      "repeats.csv",
      """
        {readings}
        B,VA01,-33.0,-71.6,2027-01-05T03:14:21Z,2027-01-05T03:14:27Z
        A,va01,-33.0,-71.6,2027-01-05T03:14:21Z,2027-01-05T03:14:28Z
        """,
    )
    program = start("repeats.csv out.txt")
    press(program, "", "Read 1 repeated row only once. Left over 1 reading")
    finish(program, "wq")
    expect notice_at_start("repeats.csv out.txt").ends_with("had that station. {cut_short}")
    expect saved().contains("1 event, 1 leftover") and saved().count("VA01") == 2
  })
}

test "she's told of a P-only row that's repeated, or gives way to a full one" with scenarios {
  on_machine(() => {
    write_file(
      "both.csv",
      samples.example_with_p_only.replace(
        "s_time\n",
        "s_time\nA,CO06,-30.67,-71.63,2027-01-05T03:14:21.75Z,\n",
      ) + ",VA03,-32.76,-70.55,2027-01-05T03:19:29.90Z,\n",
    )

    expect notice_at_start("both.csv out.txt")
      == "Read 1 repeated row only once. Left over 1 reading whose event already had that station."
    program = start("both.csv out.txt")
    press(program, "", "│CO06 P 03:14:21.75      │")
    finish(program, "wq")
    expect saved().contains("37 readings") and saved_words("CO06")[4] == "2027-01-05T03:14:32.760Z"
  })
}

test "a repeated reading that its first event can't keep is left over, though another lists it"
    with scenarios {
  on_machine(() => {
    write_file(
      "twice.csv",
      """
        event,station,latitude,longitude,p_time,s_time
        A,X,-31,-71,2027-01-05T04:00:08Z,2027-01-05T04:00:14Z
        A,X,-31,-71,2027-01-05T04:00:17Z,2027-01-05T04:00:23Z
        B,X,-31,-71,2027-01-05T04:00:17Z,2027-01-05T04:00:23Z

        """,
    )
    expect notice_at_start("twice.csv out.txt")
      == "Read 1 repeated row only once. Left over 1 reading whose event already had that station."

    program = start_command("twice.csv out.txt", has_terminal: true)
    press(program, "", "1 event, 1 leftover")
    shown = screen(program)
    expect shown.contains("╭ A ")
      and shown.contains("X  P 04:00:08.00")
      and not shown.contains("╭ B ")
    finish(program, "q")
  })
}

// Missing readings

test "a bulletin that has lost readings says so, until it's saved again" with scenarios {
  on_machine(() => {
    finish(start("example.csv out.txt"), "wq")
    whole = saved()
    event_b =
      whole.split_text("\n\n").first_where(it => it.starts_with("Event B")) else panic("no B")
    (deleted, missing) = each((saved_row("CO06"), 1), (Text(event_b), 2))
    write_file("out.txt", whole.replace(deleted, ""))
    expect notice_at_start("out.txt")
      == "Missing {missing} of the 28 readings that this bulletin was saved with."
    expect whole.lines()[2] == "Totals: 28 readings, 5 events, 4 leftovers"

    finish(start("out.txt"), "wq")
    expect saved().contains("Totals: {28 - missing} readings, ")
      and notice_at_start("out.txt") == ""
  })
}

test "a moved row brings no notice, and nor does a bulletin without the count" with scenarios {
  on_machine(() => {
    finish(start("example.csv out.txt"), "wq")
    row = saved_row("CO06")
    short = saved().replace(row, "")
    (edited, totals) = each(
      (short.replace("\nLeftovers\n", "\nLeftovers\n{row}"), "5 events, 5 leftovers"),
      (short.replace("Totals: 28 readings, ", "Totals: "), "5 events, 4 leftovers"),
    )

    write_file("out.txt", edited)
    expect notice_at_start("out.txt") == ""
    finish(start("out.txt"), "wq")
    expect saved().contains(totals)
  })
}

test "however a bulletin's rows are edited, she's told just when it has fewer readings"
    with scenarios {
  on_machine(() => {
    write_file("three.csv", deep_readings.lines()[..4].join("\n"))
    finish(start("three.csv out.txt"), "wq")

    var edited = saved(), leftovers = "", count = 3, repeats = 0
    for station in ["CO03", "VA01", "CO06"] {
      (row, change) = (saved_row(station), each(RowEdit.all))
      if change is :delete | :move { edited = edited.replace(row, "") }
      if change is :move | :repeat { leftovers.add(row) }
      if change is :delete { count -= 1 }
      if change is :repeat { repeats += 1 }
    }

    if each(false, true) {
      leftovers.add("NEW -31 -71 2027-01-05T03:14:08Z 2027-01-05T03:14:14Z\n")
      count += 1
    }

    var expected = List<Text>()
    if repeats > 0 {
      expected.push("Read {repeats.with_noun("repeated row")} only once.")
    }

    if count < 3 {
      expected.push("Missing {3 - count} of the 3 readings that this bulletin was saved with.")
    }

    // A bulletin has its own last line to show that it's whole, so it needs no line break.
    write_file("out.txt", edited.replace("\nLeftovers\n", "\nLeftovers\n{leftovers}").trim_end())
    expect notice_at_start("out.txt") == expected.join(" ")
  })
}

// A last line with no break

test "a readings file that's cut off in its last time loads, with a notice" with scenarios {
  on_machine(() => {
    write_file("cut.csv", example.first_bytes(example.size - 5))
    expect notice_at_start("cut.csv out.txt") == cut_short
    expect notice_at_start("example.csv out.txt") == ""
    finish(start("cut.csv out.txt"), "wq")
    expect saved().contains("5 events, 4 leftovers") and saved().contains("03:21:12.000Z")
  })
}

test "a readings file that's cut off anywhere inside a line is refused, or brings a notice"
    with scenarios {
  on_machine(() => {
    // With the event last, even a name that's cut short or missing makes a row that loads.
    line_break = each("\n", "\r\n")
    whole = [
      "station,latitude,longitude,p_time,s_time,event",
      "CO03,-30.8,-70.7,2027-01-05T03:14:17Z,2027-01-05T03:14:20Z,A.2",
    ]
      .map(line => "{line}{line_break}")
      .join("")

    cut = whole.first_bytes(each(0..=whole.size))
    write_file("cut.csv", cut)
    if not run_command("cut.csv out.txt").stderr.contains("cut.csv, line ") {
      expect notice_at_start("cut.csv out.txt")
        == if cut.ends_with(line_break) { "" } else { cut_short }
    }
  })
}

// The order of the notices

test "joined lines and then coordinates come before the other notices, and all are on the screen"
    with scenarios {
  on_machine(() => {
    text = with_latitudes(example_with_notes("\"", [3, 4]), [(3, "31.20")])
    write_file("all.csv", text.trim_end())
    expect notice_at_start("all.csv out.txt") == "{joined(3, 4)} {differs("CO02")} {cut_short}"

    row = text.lines()[1]
    write_file("all.csv", "{text}{row}\n{row.replace("32.76Z", "32.77Z")}")
    expect notice_at_start("all.csv out.txt")
      == "{joined(3, 4)} {differs("CO02")} Read 1 repeated row only once. "
        + "Left over 1 reading whose event already had that station. {cut_short}"
  })
}

test "a bulletin's missing readings are told of last, and no notice is unsaved work"
    with scenarios {
  on_machine(() => {
    finish(start("example.csv out.txt"), "wq")
    leftovers = saved().cut_text("\nLeftovers\n").1.map(it => Text(it)) else panic("it has some")
    row = leftovers.lines().first_where(it => it.starts_with("  MT02 ")) else panic("it's one")
    mistyped = saved_row("CO02").replace(" -31.2 ", " 31.2 ")
    write_file("out.txt", saved().replace("{row}\n", mistyped))
    expect notice_at_start("out.txt")
      == "{differs("CO02")} Read 1 repeated row only once. "
        + "Missing 1 of the 28 readings that this bulletin was saved with."

    program = start("out.txt")
    press(program, "", "5 events, 3 leftovers")
    finish(program, "q")
  })
}

// Any mix of rows

// With so few events, stations and times, rows often repeat, and often clash in their event. The
// times all agree, and two stations give no location, so no suggestion takes the notice's row.
type Choice = Int where 0 <= it <= 2
data Row { event: Choice, is_from_x: Bool, tenths: Choice, is_full: Bool, is_mistyped: Bool }

fn Row.event_name(self) -> Str { ["A", "B", ""][@event] }

fn Row.station(self) -> Str {
  if @is_from_x { "X" } else { "Y" }
}

fn Row.cells(self, no_s_time: Str) -> List<Text> {
  [
    @station(),
    if @is_mistyped { "-32" } else { "-31" },
    "-71",
    "2027-01-05T04:00:08.{@tenths}Z",
    if @is_full { "2027-01-05T04:00:14Z" } else { no_s_time },
  ]
}

// Rows are one reading if they have the same key.
fn Row.key(self) -> (Bool, Int, Bool) { (@is_from_x, @tenths, @is_full) }

fn reading_count(rows: [Row]) -> Int { Set.of(rows.map(row => row.key())).size }

// A reading goes to the first event that lists it, and an event keeps one from each station.
fn left_over_count(rows: [Row]) -> Int {
  var listed = List<Row>()
  for row in rows {
    if row.event_name() != "" and not listed.any(it => it.key() == row.key()) { listed.push(row) }
  }

  listed.size - Set.of(listed.map(row => (row.event, row.is_from_x))).size
}

// What she should be told of these rows, in either kind of file.
fn notices_of(rows: [Row]) -> List<Text> {
  var expected = List<Text>()

  // Every row that's out is one degree out, so the earliest is named.
  out = rows.first_where(row => {
    rows.first_where(it => it.is_from_x == row.is_from_x)?.is_mistyped != row.is_mistyped
  })

  if out is some(row) { expected.push(differs(row.station())) }

  match rows.size - reading_count(rows) {
    0 => {}
    1 => expected.push("Read 1 repeated row only once.")
    count => expected.push("Read {count} repeated rows only once.")
  }

  match left_over_count(rows) {
    0 => {}
    1 => expected.push("Left over 1 reading whose event already had that station.")
    count => expected.push("Left over {count} readings whose event already had that station.")
  }

  expected
}

test "she's told just what became of a readings file's rows, whatever else is in it" (
  rows: List<Row>,
) with scenarios {
  on_machine(() => {
    (has_joined_lines, is_cut_short) = (each(false, true), each(false, true))
    var lines = rows.map(row => "{row.event_name()},{row.cells("").join(",")},")
    lines.insert(0, if has_joined_lines { "{heading},\"a\nnote\"" } else { "{heading},note" })
    write_file("mixed.csv", lines.join("\n") + if is_cut_short { "" } else { "\n" })

    var expected = notices_of(rows)
    if has_joined_lines { expected.insert(0, joined(1, 2)) }
    if is_cut_short { expected.push(cut_short) }
    expect notice_at_start("mixed.csv out.txt") == expected.join(" ")
  })
}

type SavedWith = no_count | as_many | two_more

test "she's told just what became of a bulletin's rows, whatever else is in it" (rows: List<Row>)
    with scenarios {
  on_machine(() => {
    (saved_with, count) = (each(SavedWith.all), reading_count(rows))
    total = match saved_with {
      :no_count => ""
      :as_many => "{count} readings, "
      :two_more => "{count + 2} readings, "
    }

    var text = """
      Revised bulletin
      Assumed: tolerance 1.50 s, P speed 6.50 km/s, Vp/Vs 1.750, depth 25 km
      Totals: {total}2 events, 0 leftovers

      """

    // An event can have several headings, as it does when she gives one another's name.
    for row in rows {
      text.add(if row.event_name() == "" { "Leftovers\n" } else { "Event {row.event_name()}\n" })
      text.add("  {row.cells("-").join(" ")}\n")
    }

    write_file("out.txt", text + "End of bulletin\n")

    var expected = notices_of(rows)
    if saved_with is :two_more {
      expected.push("Missing 2 of the {count + 2} readings that this bulletin was saved with.")
    }

    expect notice_at_start("out.txt") == expected.join(" ")
  })
}
