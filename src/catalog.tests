import ./board { Listing }
import ./bulletin
import ./listings
import ./model { Start }
import ./reading { Latitude, Longitude, Reading }
import ./readings_file
import ./samples { board_from, example, example_catalog }

test "each lane has a row, in the lanes' order, and the leftovers have none" {
  expect write(board_from(example), Assumptions {}) == example_catalog
}

test "a second place is given, what's lacking is blank, and an odd name is quoted" {
  readings = samples.on_one_meridian + """
    L,E3,-31,-70.3,2027-01-05T04:00:15.00Z,
    "Illapel, ""late""\",N,-30,-71,2027-01-05T04:05:00.00Z,
    ,M,-31,-71,2027-01-05T04:09:00.00Z,
    """

  expect write(board_from(readings), Assumptions {}).cut('\n').1 == """
    L,2027-01-05T03:59:59.996Z,-31.00,-72.00,0.1,-31.00,-70.00,4,1
    "Illapel, ""late""\",,,,,,,1,0

    """
}

// Such as "-31.45" for "31.45S", or for "31.45S,".
fn signed(word: Str) -> Text {
  sign = if word.contains("S") or word.contains("W") { "-" } else { "" }
  "{sign}{word.trim_chars(ascii_set("NSEW,"))}"
}

// The row that she'd copy by hand out of an event's lines in a bulletin.
fn copied_from(lines: [Str]) -> List<Text> {
  ["Began:", began] = lines[1].words().list() else panic("no time")
  ["Stations:", stations, _, _, strays, ..] = lines[2].words().list() else panic("no counts")
  place: List<Text> = match lines[3].words().list() {
    ["Location:", "none,", ..] => ["", "", "", "", ""]
    ["Location:", north, east, "misfit", km, "km"] => [signed(north), signed(east), km, "", ""]
    ["Location:", north, east, "or", second_north, second_east, "misfit", km, "km"] => [
      signed(north),
      signed(east),
      km,
      signed(second_north),
      signed(second_east),
    ]
    else => panic("no location")
  }

  var row: List<Text> = [
    lines[0].trim_prefix("Event "),
    if began == "unknown" { "" } else { began },
  ]
  row + place + [Text(stations.trim_suffix(",")), Text(strays)]
}

fn expect_as_in_bulletin(current: Board, assumed: Assumptions) {
  sections = bulletin.write(current, assumed).split_text("\n\n").list()
  expect csv.rows(write(current, assumed), ',')[1..]
    == sections[1..sections.size - 2].map(section => copied_from(section.lines()))
}

test "on any board, each event is as the bulletin gives it" (start: Start) {
  expect_as_in_bulletin(start.board(), start.assumed())
}

test "under any assumptions, each event is as the bulletin gives it" (assumed: Assumptions) {
  expect_as_in_bulletin(board_from(samples.example_with_p_only), assumed)
}

test "anywhere on Earth, each event is as the bulletin gives it" (
  stations: [(Latitude, Longitude); 3],
) {
  listed = List.filled_by(stations.size, at => Listing {
    reading: Reading {
      ..samples.implying("S{at}", 0),
      latitude: stations[at].0,
      longitude: stations[at].1,
    },
    event: "A",
  })

  expect_as_in_bulletin(Board.new(listed), Assumptions {})
}

test "a place that rounds to zero has a minus sign just when the bulletin has an S or a W" {
  degrees = each(-0.005, -0.004, -0.0, 0.0, 0.004, 0.005)
  expect location.place_text(Place { latitude: degrees, longitude: degrees }).words().map(signed)
    == [degrees_text(degrees), degrees_text(degrees)]
}

test "any name is as the bulletin gives it" {
  name = each("a,b", "\"", "5\" east", "Event  two", "Ñuble", "=1+1", "-3", "007")
  expect_as_in_bulletin(samples.board_of([(name, "X", 0)]), Assumptions {})
}

test "a catalog is known by its first line, with either kind of line break" {
  text = each(write(samples.board_of([]), Assumptions {}), example_catalog)
  expect is_catalog(text.replace("\n", each("\n", "\r\n")))
  expect not is_catalog(text.replace("strays", "strays,notes"))
  expect not is_catalog("notes\n{text}")
}

test "neither a readings file nor a bulletin can be taken for a catalog" {
  expect not is_catalog(each(Text(example), bulletin.write(board_from(example), Assumptions {})))
  expect readings_file.parse(first_line) fails listings.BadLine { line: 1, .. }
}
