// Keeps the work that's unsaved when a sitting is interrupted.
import cli
import io
import ./app { App }
import ./bulletin
import ./saving

// Ctrl-C, a signal or a dropped connection gives no chance to ask about unsaved work.
pub fn rescue(state: App, destination: cli.File) {
  claim before bulletin.write(current, assumed) {
    identical(current, state.board.value) and assumed == state.assumed
  }

  claim before saving.rescue(_, text) { last bulletin.write returned written and written == text }
  claim before Console.print(text) { last bulletin.write returned written and written == text }
  claim state.is_as_saved() or saving.rescue returned _ or Console.print called

  // After a hangup nobody sees what's printed, so that waits until both folders have failed.
  claim before Console.print(_) {
    saving.rescue.calls.size == 2 and saving.rescue never returned _
  }

  if not state.has_unsaved_work() { return }

  text = bulletin.write(state.board.value, state.assumed)
  beside: Path = "{destination.setting().parent_folder()}/quakesort-unsaved"
  kept = saving.rescue("quakesort-unsaved", text) catch first {
    saving.rescue(beside, text) catch second {
      Console.print(text)
      return io.print_error(
        "quakesort: your unsaved work is printed above, as it couldn't be kept: {first}; {second}"
      )
    }
  }

  io.print_error("quakesort: your unsaved work is in {kept.display()}")
}
