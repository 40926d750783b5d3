import time
import ./reading { Latitude, Longitude, Reading }
import ./samples

const header = "station,latitude,longitude,p_time,s_time"
const times = "2027-01-05T03:14:17Z,2027-01-05T03:14:20Z"

test "columns are found by name, and others are ignored" {
  readings = parse(
    "\u{feff}P_time, S_time,Note,Station,Longitude,Latitude\r\n{times},weak, CO03 ,-70.7,-30.8\r\n"
  ).listings
  expect readings.map(it => (it.reading.station, it.reading.latitude, it.reading.longitude))
    == [("CO03", -30.8, -70.7)]
}

test "columns that are ignored may share a name" {
  expect parse("{header},weight,weight\nX,0,0,{times},1,2").listings.size == 1
}

const other_names: [Str] = ["weight", "Weight ", "", "events", "p_time_error"]

test "other columns change nothing, wherever they are" (others: List<(u8, u8)>) {
  (plain_header, plain_row) = ("event,{header}", "A,X,-31,-71,{times}")
  var names = plain_header.split(',').list(), cells = plain_row.split(',').list()
  for (name, position) in others {
    at = Int(position) % (names.size + 1)
    names.insert(at, other_names[name % other_names.size])
    cells.insert(at, "7")
  }

  expect parse("{names.join(",")}\n{cells.join(",")}") == parse("{plain_header}\n{plain_row}")
}

test "a column that's read can't be there twice, since either might be meant" {
  column = each("event", "station", "Latitude", "longitude", " p_time", "s_time")
  expect parse("event,{header},{column}\nA,X,0,0,{times},0") fails BadLine { line: 1, .. }
}

test "a reading with no event is a leftover" {
  expect parse("event,{header}\nA,X,0,0,{times}\n,Y,0,0,{times}").listings.map(it => it.event)
    == ["A", none]
  expect parse("{header}\nX,0,0,{times}").listings[0].event is none
}

type GapMicros = Int where 1 <= it <= 3_600_000_000

data Row {
  is_placed: Bool,
  latitude: Latitude,
  longitude: Longitude,
  p_us: i32,
  gap_us: GapMicros?,
}

test "every row is read, in order and unaltered" (rows: List<Row>) {
  var text = "{header},event\n", expected = List<Listing>()
  for at, row in rows {
    p_time = samples.at(0) + 1us * Int(row.p_us)
    s_time = row.gap_us.map(gap => p_time + 1us * gap)
    s_cell = s_time.map(given => time.format(given)) else ""
    text.add("S{at},{row.latitude},{row.longitude},{time.format(p_time)},{s_cell},")
    text.add(if row.is_placed { "\"Illapel, {at}\"\n" } else { "\n" })
    expected.push(Listing {
      reading: Reading {
        station: "S{at}",
        latitude: row.latitude,
        longitude: row.longitude,
        p_time,
        s_time,
      },
      event: if row.is_placed { "Illapel, {at}" } else { none },
    })
  }

  expect parse(text).listings == expected
}

test "only a blank S time makes a reading P-only" {
  start = "{header}\nX,0,0,2027-01-05T03:14:17Z"
  expect parse("{start},{each("", " ", "\"\"")}").listings[0].reading.s_time is none
  expect parse("{start}{each(",none", ",-", "")}") fails BadLine { line: 2, .. }
}

test "a header alone is no readings" { expect parse(header).listings.is_empty() }

test "a mistake is reported with its line" {
  expect parse("") fails BadLine { line: 1, .. }
  expect parse("station,latitude,longitude,p_time\n") fails BadLine {
    line: 1,
    reason: "there's no column called s_time",
  }

  expect parse("{header}\nA,0,0,{times}\n\nB,99,0,{times}\n") fails BadLine {
    line: 4,
    reason: "the latitude must be a number from -90 to 90",
  }

  expect parse("{header}\nA,0,{times}\n") fails BadLine { line: 2, .. }
  expect parse("{header}\nA,0,0,{times},0\n") fails BadLine { line: 2, .. }
  expect parse("{header},note\nA,0,0,{times}\n") fails BadLine { line: 2, .. }
}

test "any text is read or refused" (text: Text) {
  _ = parse("{header}\n{text}") catch _ { return }
}

test "a row spans lines wherever its line break is, and of whatever kind" {
  line_break = each("\n", "\r\n", "\r")
  cells = ["A", "X", "0", "0", "2027-01-05T03:14:17Z", "", "note"]
  broken = each(0..cells.size)
  row = List.filled_by(cells.size, at => {
    "\"{cells[at]}{if at == broken { line_break } else { "" }}\""
  })

  found = parse("event,{header},note\n\n{row.join(",")}\n")
  expect found.listings.size == 1 and found.joined == JoinedLines { first: 3, last: 4 }
}
