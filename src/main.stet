// quakesort FILE [BULLETIN]
//
// Shows the station readings in FILE, for an analyst to sort into earthquakes and save in BULLETIN.
import cli
import io
import screen_io { ScreenIo }
import sockets
import system
import tasks
import terminal
import extra/term_ui as ui
import ./app { App, SaveRequest }
import ./assumptions { Assumptions, Depth, Speed }
import ./bulletin
import ./catalog
import ./keys
import ./lane_view
import ./lanes { Lane, Tolerance }
import ./loading
import ./location
import ./reading { SpeedRatio }
import ./saving
import ./suggest
import ./view

// Nothing is written to a file except by the three functions in saving.stet.
claim never uses files except [io.read, io.read_text, saving.save, saving.export, saving.rescue]

// Only loading and saving make work count as saved, and only a save or a key can quit.
claim never uses App.new except [load]
claim never uses App.mark_saved except [save]
claim never uses ui.quit except [save, keys.press]

// Nothing gets around the claims on `save`, `export` and their one caller.
claim never uses saving.save except [save]
claim never uses save except [run_on_screen]
claim never uses saving.export except [export]
claim never uses export except [run_on_screen]
claim never uses run_on_screen except [work_on]

// No signal that asks the program to stop can end it while it's keeping her work.
claim before rescue(_, _) inside sockets.ignore_signals { true }

claim before sockets.ignore_signals(these, _) {
  these.has(:int) and these.has(:quit) and these.has(:term) and these.has(:hup)
}

// Every suggestion comes from one of the two methods that are proved to use the tolerance in force.
claim never uses suggest.readings_for except [App.suggested_readings]
claim never uses suggest.lane_for except [App.suggested_lane]

// The same goes for every location, on the screen or in a file, and each is a lane's own.
claim never uses location.place_text except [lane_view.event, bulletin.write]
claim never uses location.locate except [Lane.location]

// Sorts station readings into earthquakes.
data Options {
  file: cli.File,         // readings in CSV, or a bulletin to carry on with
  bulletin: cli.File?,    // where to save, unless FILE is a bulletin to save in place
  tolerance: Tolerance?,  // how far from a lane's time a reading may be (1.5)
  vp: Speed?,             // the P wave's speed (6.5)
  vp_vs: SpeedRatio?,     // how many times faster the P wave is than the S wave (1.75)
  depth: Depth?,          // how deep the earthquakes are taken to be (25)
}

Options is cli.Cli {
  file as "FILE",
  bulletin as "BULLETIN",
  tolerance as "--tolerance SECONDS",
  vp as "--vp KM_PER_S",
  vp_vs as "--vp-vs RATIO",
  depth as "--depth KM"
}

// This long after a signal such as SIGTERM, the program is killed even if her work isn't kept yet.
// So it's only for a program that's stuck.
const time_to_stop = 10m

// Esc and a quick second key are two keys, and the mouse is left for selecting text.
const screen_options = ui.Options { uses_mouse: false, uses_alt: false }

type Failure { message: LogLine }

// `seen` is the text that was last loaded or saved.
type Sitting { app: App, seen: Frozen<Text> }

fn Options.applied_to(self, assumed: Assumptions) -> Assumptions {
  Assumptions {
    tolerance: @tolerance else assumed.tolerance,
    p_speed: @vp else assumed.p_speed,
    ratio: @vp_vs else assumed.ratio,
    depth: @depth else assumed.depth,
  }
}

fn load(options: Options) -> Sitting {
  // She starts on the board that was loaded. The assumptions that count as saved are the ones that
  // the bulletin has, whatever the options.
  claim if succeeds {
    last loading.load returned loaded
      and identical(result.app.board.value, loaded.board)
      and (loaded.recorded is none or loaded.recorded == some(result.app.saved_assumed))
  }

  text = io.read_text(options.file.path()) catch e { fail Failure { message: "{e}" } }
  loaded = loading.load(text) catch bad {
    fail Failure { message: "{options.file}, line {bad.line}: {system.unquoted_line(bad.reason)}" }
  }

  assumed = options.applied_to(loaded.recorded else Assumptions {})
  var state = App.new(loaded.board, assumed, loaded.recorded)
  state.notice = loaded.notice
  Sitting { app: state, seen: Frozen.of(text) }
}

// She should hear of a file that can never be saved to before she has done any work.
fn check_destination(file: cli.File) {
  existing = io.read(file.path()) catch e {
    if e.reason is :missing { return }
    fail Failure { message: "{e}" }
  }

  if saving.refusal(existing, [], none) is some(:not_a_bulletin) {
    fail Failure { message: "{file} isn't a bulletin, so name another file to save one in" }
  }
}

fn save(edit sitting: Sitting, file: cli.File, request: SaveRequest) {
  // What's saved is the work as it stands, and it replaces only what she has seen or agreed to.
  claim before bulletin.write(current, assumed) {
    identical(current, (old sitting).app.board.value) and assumed == (old sitting).app.assumed
  }

  claim before saving.save(_, text, seen, agreed_to) {
    last bulletin.write returned written
      and written == text
      and seen == (old sitting).seen.value
      and agreed_to == request.agreed_to
  }

  // A question is about the bulletin that this save found, and a yes would still quit if it was to.
  claim if sitting.app.mode is :confirming_replace(next) {
    next.then_quit == request.then_quit
      and any saving.save failed saving.Refusal(:unseen_bulletin(found)) {
        next.agreed_to == some(found)
      }
  }

  // Unless that succeeds, the work stays unsaved and the program stays open.
  claim before App.mark_saved(_) { saving.save returned _ }
  claim before ui.quit() { saving.save returned _ }

  edit state = sitting.app
  state.mode = :browsing
  text = bulletin.write(state.board.value, state.assumed)
  saving.save(file.path(), text, sitting.seen.value, request.agreed_to) catch e {
    way_out = "Ctrl-C quits and keeps your changes in another file."
    match e {
      saving.Refusal(:unseen_bulletin(found)) => {
        state.mode = :confirming_replace(SaveRequest { ..request, agreed_to: found })
        if request.agreed_to is not none { state.notice = "It has changed again." }
      }
      saving.Refusal(:not_a_bulletin) =>
        state.notice = "Not saved: {file} isn't a bulletin. {way_out}"
      io.Error(reason) => state.notice = "Not saved: {reason}. {way_out}"
    }

    return
  }

  state.mark_saved()
  state.notice = "Saved {state.layout.value.totals_text()} in {file}."
  sitting.seen = Frozen.of(text)
  if request.then_quit { ui.quit() }
}

// Returns what to tell her. It only reads the state, so it can't change a lane or what counts as
// saved.
fn export(state: App, bulletin_file: cli.File) -> Text {
  // What's exported is the work as it stands, which is what a save would be made from.
  claim before catalog.write(current, assumed) {
    identical(current, state.board.value) and assumed == state.assumed
  }

  claim before saving.export(_, text, _) { last catalog.write returned written and written == text }

  file = bulletin_file.setting().with_extension("csv")
    else return "Not exported: {bulletin_file} isn't a file's name."
  text = catalog.write(state.board.value, state.assumed)
  saving.export("{file}", text, bulletin_file.path()) catch e {
    return match e {
      saving.ExportRefusal(:not_a_catalog) =>
        "Not exported: {file} is already there, and isn't a catalog."
      saving.ExportRefusal(:same_as_bulletin) => "Not exported: {file} is the bulletin itself."
      io.Error(reason) => "Not exported: {reason}."
    }
  }

  "Exported {state.layout.lanes.size.with_noun("event")} to {file}."
}

fn run_on_screen(edit sitting: Sitting, destination: cli.File) -> ui.Ending {
  // Every save is one that a key asked for, with the answer that she gave.
  claim before save(_, _, request) {
    any view.show returned some(asked) { asked == :save(request) }
  }

  // So is every export.
  claim before export(_, _) { view.show returned some(:export) }

  (ending, received) = terminal.full_screen(time_to_stop, screen => with ScreenIo = screen.io() {
    ui.run(
      edit sitting,
      screen_options,
      (edit draft, edit provider) => with ui.View = edit provider {
        // After a signal, the keys that are still waiting would only hold up keeping her work.
        if tasks.is_canceled() { return }

        match view.show(edit draft.app) {
          some(:save(request)) => save(edit draft, destination, request)
          some(:export) => draft.app.notice = export(draft.app, destination)
          none => {}
        }
      },
    )
  }) catch e {
    fail Failure { message: "can't use the terminal: {e}" }
  }

  // This takes effect when main returns.
  if received is some(signal) { Signals.exit_with_signal(signal) }
  ending
}

// Ctrl-C, a signal or a dropped connection gives no chance to ask about unsaved work.
fn rescue(state: App, destination: cli.File) {
  claim before bulletin.write(current, assumed) {
    identical(current, state.board.value) and assumed == state.assumed
  }

  claim before saving.rescue(_, text) { last bulletin.write returned written and written == text }
  claim before Console.print(text) { last bulletin.write returned written and written == text }
  claim state.is_as_saved() or saving.rescue returned _ or Console.print called

  // After a hangup nobody sees what's printed, so that waits until both folders have failed.
  claim before Console.print(_) {
    saving.rescue.calls.size == 2 and saving.rescue never returned _
  }

  if not state.has_unsaved_work() { return }

  text = bulletin.write(state.board.value, state.assumed)
  beside: Path = "{destination.setting().parent_folder()}/quakesort-unsaved"
  kept = saving.rescue("quakesort-unsaved", text) catch first {
    saving.rescue(beside, text) catch second {
      Console.print(text)
      return io.print_error(
        "quakesort: your unsaved work is printed above, as it couldn't be kept: {first}; {second}"
      )
    }
  }

  io.print_error("quakesort: your unsaved work is in {kept.display()}")
}

fn work_on(edit sitting: Sitting, destination: cli.File) -> ui.Ending {
  // However the screen closes, unless she quit, there's a try at keeping her work.
  claim run_on_screen returned :quit or rescue called

  ending = run_on_screen(edit sitting, destination) catch failure {
    rescue(sitting.app, destination)
    fail failure
  }

  if ending is :interrupted { rescue(sitting.app, destination) }
  ending
}

fn run(options: Options) -> ui.Ending {
  var sitting = load(options)
  destination = options.bulletin else options.file
  check_destination(destination)

  // The screen catches these itself while it's open. This covers them from the instant it closes.
  sockets.ignore_signals([:int, :quit, :term, :hup], () => work_on(edit sitting, destination))
}

fn main() -> u8 {
  options = cli.read<Options>("quakesort") catch e { return cli.report(e) }
  ending = run(options) catch failure { return io.report(1, "quakesort: {failure.message}") }
  match ending {
    :quit => 0
    :interrupted => 130
  }
}
