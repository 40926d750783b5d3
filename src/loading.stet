// Turns a file's text into a board, and words what the analyst should be told about it.
import ./assumptions { Assumptions }
import ./board { Board, Listing }
import ./bulletin
import ./listings { Placed }
import ./readings_file

pub data Loaded {
  board: Board,
  // Only a bulletin records its assumptions.
  recorded: Assumptions?,
  // This is empty if there's nothing to tell her.
  notice: Text,
}

type File = readings(readings_file.Contents) | bulletin(bulletin.Contents)

fn parse(text: Str) -> File {
  if bulletin.is_bulletin(text) {
    :bulletin(bulletin.parse(text))
  } else {
    :readings(readings_file.parse(text))
  }
}

fn File.listings(self) -> [Listing] {
  match self {
    :readings(contents) => contents.listings
    :bulletin(contents) => contents.listings
  }
}

// Every notice on loading, in the order that she's given them.
fn notices(file: File, placed: Placed) -> List<Text> {
  // Nothing says that readings were left over unless they were, and then it's said just once.
  claim result.count(notice => notice.starts_with("Left over ")) == min(placed.clash_count, 1)

  var told = List<Text>()
  if file is :readings(contents) and contents.joined is some(lines) {
    told.push(
      "Lines {lines.first} to {lines.last} were read as one row, so readings may be missing."
    )
  }

  if listings.misplaced_station(file.listings()) is some(station) {
    told.push("{station} has different coordinates in different rows.")
  }

  if placed.repeat_count > 0 {
    told.push("Read {placed.repeat_count.with_noun("repeated row")} only once.")
  }

  if placed.clash_count > 0 {
    clashes = placed.clash_count.with_noun("reading")
    told.push("Left over {clashes} whose event already had that station.")
  }

  loaded_count = placed.board.readings.value.size
  if file is :bulletin(contents) and contents.saved_count is some(count) and loaded_count < count {
    (missing, saved) = ((count - loaded_count).with_commas(), count.with_noun("reading"))
    told.push("Missing {missing} of the {saved} that this bulletin was saved with.")
  }

  if file is :readings(contents) and not contents.ends_in_line_break {
    told.push("The last line has no line break, so it may be cut short.")
  }

  told
}

// The text is a readings file's or a bulletin's.
pub fn load(text: Str) -> Loaded {
  // Every row that's read goes to the board.
  claim before listings.to_board(rows) {
    last parse returned file and identical(file.listings(), rows)
  }

  claim if succeeds {
    last listings.to_board returned placed and identical(result.board, placed.board)
  }

  claim if succeeds {
    every bulletin.parse returned contents { result.recorded == some(contents.assumed) }
  }

  // She's told how many readings were left over, whatever else she's told.
  claim if succeeds {
    last listings.to_board returned placed
      and (placed.clash_count == 0
        or result.notice.contains(
          "Left over {placed.clash_count.with_noun("reading")} whose event already had that station."
        ))
  }

  file = parse(text)
  placed = listings.to_board(file.listings())
  Loaded {
    notice: notices(file, placed).join(" "),
    recorded: if file is :bulletin(contents) { contents.assumed } else { none },
    board: placed.board,
  }
}
