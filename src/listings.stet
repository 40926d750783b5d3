// What's done with a file's readings on their way to the board, whatever its format.
import ./board { Board, Listing }

pub data BadLine { line: Int, reason: Text }

// An event's name, or none if the text is blank.
pub fn event_name(text: Str, line: Int) -> Text? {
  name = text.trim()
  if name.char_list().any(char => char.is_unsafe_to_print()) {
    fail BadLine { line, reason: "an event's name can't have a control character" }
  }

  if name.is_empty() { none } else { Text(name) }
}

// Rows with one station and the same two times are one reading, which would otherwise be in two
// events at once. It stays in the first event that lists it.
fn without_repeats(listings: [Listing]) -> List<Listing> {
  var kept = Map<(Text, Int, Int), Listing>()
  for listing in listings {
    key = (
      Text(listing.reading.station),
      listing.reading.p_time.micros(),
      listing.reading.s_time.micros(),
    )
    edit first = kept.get_or_insert(key, listing)
    if first.event is none { first.event = listing.event }
  }

  kept.values()
}

// Also returns what the analyst should be told about rows that couldn't stay as they were listed.
pub fn to_board(listings: [Listing]) -> (Board, Text) {
  distinct = without_repeats(listings)
  built = Board.new(distinct)
  repeats = listings.size - distinct.size
  clashes = distinct.count(it => it.event is not none) - built.homes.count(home => home is not none)

  var notes = List<Text>()
  if repeats > 0 {
    notes.push("Read {repeats.with_noun("repeated row", "repeated rows")} only once.")
  }

  if clashes > 0 {
    notes.push(
      "Left over {clashes.with_noun("reading", "readings")} whose event already had that station."
    )
  }

  (built, notes.join(" "))
}
