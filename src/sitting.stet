// A sitting's work, from the file that it starts with to the bulletin that it's saved in.
import cli
import io
import system
import extra/term_ui as ui
import ./app { App, SaveRequest }
import ./assumptions { Assumptions }
import ./bulletin
import ./loading
import ./options { Options }
import ./saving
import ./wording

// Why a sitting can't start, or can't go on.
pub data Failure { message: LogLine }

// `seen` is the text that was last loaded or saved.
pub data Sitting { app: App, seen: Frozen<Text> }

pub fn open(options: Options) -> Sitting {
  // She starts on the board that was loaded, with its notice. The assumptions that count as saved
  // are the ones that the bulletin has, whatever the options.
  claim if succeeds {
    last loading.load returned loaded
      and identical(result.app.board.value, loaded.board)
      and result.app.notice == loaded.notice
      and (loaded.recorded is none or loaded.recorded == some(result.app.saved_assumed))
  }

  text = io.read_text(options.file.path()) catch e { fail Failure { message: "{e}" } }
  loaded = loading.load(text) catch bad {
    fail Failure { message: "{options.file}, line {bad.line}: {system.unquoted_line(bad.reason)}" }
  }

  assumed = options.applied_to(loaded.recorded else Assumptions {})
  var state = App.new(loaded.board, assumed, loaded.recorded)
  state.notice = loaded.notice
  Sitting { app: state, seen: Frozen.of(text) }
}

// She should hear of a file that can never be saved to before she has done any work.
pub fn check_destination(file: cli.File) {
  existing = io.read(file.path()) catch e {
    if e.reason is :missing { return }
    fail Failure { message: "{e}" }
  }

  if saving.refusal(existing, [], none) is some(:not_a_bulletin) {
    fail Failure { message: "{file} isn't a bulletin, so name another file to save one in" }
  }
}

pub fn save(edit sitting: Sitting, file: cli.File, request: SaveRequest) {
  // What's saved is the work as it stands, and it replaces only what she has seen or agreed to.
  claim before bulletin.write(current, assumed) {
    identical(current, (old sitting).app.board.value) and assumed == (old sitting).app.assumed
  }

  claim before saving.save(_, text, seen, agreed_to) {
    last bulletin.write returned written
      and written == text
      and seen == (old sitting).seen.value
      and agreed_to == request.agreed_to
  }

  // A question is about the bulletin that this save found, and a yes would still quit if it was to.
  claim if sitting.app.mode is :confirming_replace(next) {
    next.then_quit == request.then_quit
      and any saving.save failed saving.Refusal(:unseen_bulletin(found)) {
        next.agreed_to == some(found)
      }
  }

  // Unless that succeeds, the work stays unsaved and the program stays open.
  claim before App.mark_saved(_) { saving.save returned _ }
  claim before ui.quit() { saving.save returned _ }

  edit state = sitting.app
  state.mode = :browsing
  text = bulletin.write(state.board.value, state.assumed)
  saving.save(file.path(), text, sitting.seen.value, request.agreed_to) catch e {
    way_out = "Ctrl-C quits and keeps your changes in another file."
    match e {
      saving.Refusal(:unseen_bulletin(found)) => {
        state.mode = :confirming_replace(SaveRequest { ..request, agreed_to: found })
        if request.agreed_to is not none { state.notice = "It has changed again." }
      }
      saving.Refusal(:not_a_bulletin) =>
        state.notice = "Not saved: {file} isn't a bulletin. {way_out}"
      io.Error(reason) => state.notice = "Not saved: {reason}. {way_out}"
    }

    return
  }

  state.mark_saved()
  state.notice = "Saved {wording.totals(state.layout.value)} in {file}."
  sitting.seen = Frozen.of(text)
  if request.then_quit { ui.quit() }
}
