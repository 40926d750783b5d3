// What `e` does: it writes the catalog beside the bulletin.
import cli
import io
import ./app { App }
import ./catalog
import ./saving

// Returns what to tell her. It only reads the state, so it can't change a lane or what counts as
// saved.
pub fn export(state: App, bulletin_file: cli.File) -> Text {
  // What's exported is the work as it stands, which is what a save would be made from.
  claim before catalog.write(current, assumed) {
    identical(current, state.board.value) and assumed == state.assumed
  }

  claim before saving.export(_, text, _) { last catalog.write returned written and written == text }

  file = bulletin_file.setting().with_extension("csv")
    else return "Not exported: {bulletin_file} isn't a file's name."
  text = catalog.write(state.board.value, state.assumed)
  saving.export("{file}", text, bulletin_file.path()) catch e {
    return match e {
      saving.ExportRefusal(:not_a_catalog) =>
        "Not exported: {file} is already there, and isn't a catalog."
      saving.ExportRefusal(:same_as_bulletin) => "Not exported: {file} is the bulletin itself."
      io.Error(reason) => "Not exported: {reason}."
    }
  }

  "Exported {state.layout.lanes.size.with_noun("event")} to {file}."
}
