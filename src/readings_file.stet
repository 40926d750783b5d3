// Reads the CSV file that the automatic software wrote.
import csv
import ./board { Listing }
import ./listings { BadLine }
import ./reading

// The first and last lines of a row that has several.
pub data JoinedLines { first: Int, last: Int }

pub data Contents {
  listings: List<Listing>,
  // The first row that spans lines, if any does.
  joined: JoinedLines?,
  ends_in_line_break: Bool,
}

// A quoted cell can have line breaks in it. That may be one long note, or two ditto marks and the
// readings between them. Some editors end a line with a carriage return alone.
fn joined_lines(rows: csv.Reader) -> JoinedLines? {
  breaks = rows.row.sum(cell => cell.count("\n") + cell.count("\r") - cell.count("\r\n"))
  if breaks == 0 { none } else { JoinedLines { first: rows.line, last: rows.line + breaks } }
}

fn find_column(names: [Text], name: Str) -> Size? {
  if names.count(it => it == name) > 1 {
    fail BadLine { line: 1, reason: "there's more than one column called {name}" }
  }

  names.find_where(it => it == name)
}

fn column(names: [Text], name: Str) -> Size {
  find_column(names, name) else fail BadLine { line: 1, reason: "there's no column called {name}" }
}

fn read_rows(text: Str) -> Contents {
  // A named reader would refuse two columns with one name, even if they're ignored.
  var rows = csv.reader(text, ',')
  names: List<Text> = if rows.next() { rows.row.map(name => name.trim().lower_ascii()) } else { [] }
  station = column(names, "station")
  (latitude, longitude) = (column(names, "latitude"), column(names, "longitude"))
  (p_time, s_time) = (column(names, "p_time"), column(names, "s_time"))
  event_column = find_column(names, "event")

  var found = List<Listing>(), joined = joined_lines(rows)
  while rows.next() {
    joined = joined else joined_lines(rows)
    cells = rows.row
    if cells.size != names.size {
      fail csv.ParseError { line: rows.line, kind: :wrong_cell_count }
    }

    parsed = reading.parse(
      cells[station].trim(),
      cells[latitude].trim(),
      cells[longitude].trim(),
      cells[p_time].trim(),
      if cells[s_time].is_blank() { none } else { cells[s_time].trim() },
    ) catch flaw {
      fail BadLine { line: rows.line, reason: flaw.message }
    }

    // With no event column, every reading starts as a leftover.
    event = if event_column is some(at) { listings.event_name(cells[at], rows.line) } else { none }
    found.push(Listing { reading: parsed, event })
  }

  Contents { listings: found, joined, ends_in_line_break: text.ends_with("\n") }
}

pub fn parse(text: Str) -> Contents {
  read_rows(text) catch csv.ParseError(e) {
    fail BadLine { line: e.line, reason: "{e.kind.message()}" }
  }
}
