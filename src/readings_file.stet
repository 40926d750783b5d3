// Reads the CSV file that the automatic software wrote.
import csv
import ./board { Listing }
import ./listings { BadLine }
import ./reading

const required_columns: [Str] = ["station", "latitude", "longitude", "p_time", "s_time"]

fn cell(rows: csv.Reader, column: Str) -> Str {
  (rows.get(column) else panic("the header has that column")).trim()
}

fn read_rows(text: Str) -> List<Listing> {
  var rows = csv.named_reader(text, ',')
  rows.rename_columns(name => name.trim().lower_ascii())
  for column in required_columns {
    if not rows.names.any(name => name == column) {
      fail BadLine { line: 1, reason: "there's no column called {column}" }
    }
  }

  var found = List<Listing>()
  while rows.next() {
    parsed = reading.parse(
      cell(rows, "station"),
      cell(rows, "latitude"),
      cell(rows, "longitude"),
      cell(rows, "p_time"),
      cell(rows, "s_time"),
    ) catch flaw {
      fail BadLine { line: rows.line, reason: flaw.message }
    }

    // With no event column, every reading starts as a leftover.
    event = listings.event_name(rows.get("event") else "", rows.line)
    found.push(Listing { reading: parsed, event })
  }

  found
}

pub fn parse(text: Str) -> List<Listing> {
  read_rows(text) catch csv.ParseError(e) {
    fail BadLine { line: e.line, reason: "{e.kind.message()}" }
  }
}
