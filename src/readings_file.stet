// Reads the CSV file that the automatic software wrote.
import csv
import ./reading { Reading }

const required_columns: [Str] = ["station", "latitude", "longitude", "p_time", "s_time"]

pub data BadLine { line: Int, reason: Text }

fn cell(rows: csv.Reader, column: Str) -> Str {
  (rows.get(column) else panic("the header has that column")).trim()
}

fn read_rows(text: Str) -> List<Reading> {
  var rows = csv.named_reader(text, ',')
  rows.rename_columns(name => name.trim().lower_ascii())
  for column in required_columns {
    if not rows.names.any(name => name == column) {
      fail BadLine { line: 1, reason: "there's no column called {column}" }
    }
  }

  var readings = List<Reading>()
  while rows.next() {
    parsed = reading.parse(
      cell(rows, "station"),
      cell(rows, "latitude"),
      cell(rows, "longitude"),
      cell(rows, "p_time"),
      cell(rows, "s_time"),
    ) catch flaw {
      fail BadLine { line: rows.line, reason: flaw.message }
    }

    readings.push(parsed)
  }

  readings
}

pub fn parse(text: Str) -> List<Reading> {
  read_rows(text) catch csv.ParseError(e) {
    fail BadLine { line: e.line, reason: "{e.kind.message()}" }
  }
}
