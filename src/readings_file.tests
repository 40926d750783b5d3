const header = "station,latitude,longitude,p_time,s_time"
const times = "2027-01-05T03:14:17Z,2027-01-05T03:14:20Z"

test "columns are found by name, and others are ignored" {
  readings = parse(
    "\u{feff}P_time, S_time,Note,Station,Longitude,Latitude\r\n{times},weak, CO03 ,-70.7,-30.8\r\n"
  )
  expect readings.map(it => (it.reading.station, it.reading.latitude, it.reading.longitude))
    == [("CO03", -30.8, -70.7)]
}

test "a reading with no event is a leftover" {
  expect parse("event,{header}\nA,X,0,0,{times}\n,Y,0,0,{times}").map(it => it.event) == ["A", none]
  expect parse("{header}\nX,0,0,{times}")[0].event is none
}

test "a header alone is no readings" { expect parse(header).is_empty() }

test "a mistake is reported with its line" {
  expect parse("") fails BadLine { line: 1, .. }
  expect parse("station,latitude,longitude,p_time\n") fails BadLine {
    line: 1,
    reason: "there's no column called s_time",
  }

  expect parse("{header}\nA,0,0,{times}\n\nB,99,0,{times}\n") fails BadLine {
    line: 4,
    reason: "the latitude must be a number from -90 to 90",
  }

  expect parse("{header}\nA,0,{times}\n") fails BadLine { line: 2, .. }
}

test "any text is read or refused" (text: Text) {
  _ = parse("{header}\n{text}") catch _ { [] }
}
