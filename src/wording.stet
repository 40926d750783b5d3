// Words about lanes that the screen and the bulletin share.
import ./assumptions { Assumptions }
import ./lanes { Entry, Lane }
import ./layouts { Layout }

// Such as "3 events, 1 leftover".
pub fn totals(layout: Layout) -> Text {
  "{layout.lanes.size.with_noun("event")}, {layout.leftovers.size.with_noun("leftover")}"
}

// How far a reading is from the agreed time, such as "+0.31s". It's rounded away from zero, so a
// stray never looks as if it were within the tolerance.
pub fn offset(lane: Lane, entry: Entry, assumed: Assumptions) -> Text {
  micros = lane.offset(entry, assumed)?.micros() else return "unchecked"
  hundredths = micros.abs().ceil_div(10_000)
  "{if micros < 0 { "-" } else { "+" }}{hundredths / 100}.{(hundredths % 100).zero_pad(2)}s"
}
