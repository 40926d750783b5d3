// quakesort FILE [BULLETIN]
//
// Shows the station readings in FILE, for an analyst to sort into earthquakes and save in BULLETIN.
import cli
import io
import screen_io { ScreenIo }
import sockets
import tasks
import terminal
import extra/term_ui as ui
import ./app { App }
import ./bulletin
import ./exporting { export }
import ./keys
import ./lane_view
import ./lanes { Lane }
import ./location
import ./options { Options }
import ./saving
import ./sitting { Failure, Sitting, save }
import ./suggest
import ./unsaved { rescue }
import ./view

// Nothing is written to a file except by the three functions in saving.stet.
claim never uses files except [io.read, io.read_text, saving.save, saving.export, saving.rescue]

// Only loading and saving make work count as saved, and only a save or a key can quit.
claim never uses App.new except [sitting.open]
claim never uses App.mark_saved except [save]
claim never uses ui.quit except [save, keys.press]

// Nothing gets around the claims on `save`, `export` and their one caller.
claim never uses saving.save except [save]
claim never uses save except [run_on_screen]
claim never uses saving.export except [export]
claim never uses export except [run_on_screen]
claim never uses run_on_screen except [work_on]

// No signal that asks the program to stop can end it while it's keeping her work.
claim before rescue(_, _) inside sockets.ignore_signals { true }

claim before sockets.ignore_signals(these, _) {
  these.has(:int) and these.has(:quit) and these.has(:term) and these.has(:hup)
}

// Every suggestion comes from one of the two methods that are proved to use the tolerance in force.
claim never uses suggest.readings_for except [App.suggested_readings]
claim never uses suggest.lane_for except [App.suggested_lane]

// The same goes for every location, on the screen or in a file, and each is a lane's own.
claim never uses location.place_text except [lane_view.event, bulletin.write]
claim never uses location.locate except [Lane.locate]

// This long after a signal such as SIGTERM, the program is killed even if her work isn't kept yet.
// So it's only for a program that's stuck.
const time_to_stop = 10m

// Esc and a quick second key are two keys, and the mouse is left for selecting text.
const screen_options = ui.Options { uses_mouse: false, uses_alt: false }

fn run_on_screen(edit sitting: Sitting, destination: cli.File) -> ui.Ending {
  // Every save is one that a key asked for, with the answer that she gave.
  claim before save(_, _, request) {
    any view.show returned some(asked) { asked == :save(request) }
  }

  // So is every export.
  claim before export(_, _) { view.show returned some(:export) }

  (ending, received) = terminal.full_screen(time_to_stop, screen => with ScreenIo = screen.io() {
    ui.run(
      edit sitting,
      screen_options,
      (edit draft, edit provider) => with ui.View = edit provider {
        // After a signal, the keys that are still waiting would only hold up keeping her work.
        if tasks.is_canceled() { return }

        match view.show(edit draft.app) {
          some(:save(request)) => save(edit draft, destination, request)
          some(:export) => draft.app.notice = export(draft.app, destination)
          none => {}
        }
      },
    )
  }) catch e {
    fail Failure { message: "can't use the terminal: {e}" }
  }

  // This takes effect when main returns.
  if received is some(signal) { Signals.exit_with_signal(signal) }
  ending
}

fn work_on(edit sitting: Sitting, destination: cli.File) -> ui.Ending {
  // However the screen closes, unless she quit, there's a try at keeping her work.
  claim run_on_screen returned :quit or rescue called

  ending = run_on_screen(edit sitting, destination) catch failure {
    rescue(sitting.app, destination)
    fail failure
  }

  if ending is :interrupted { rescue(sitting.app, destination) }
  ending
}

fn run(options: Options) -> ui.Ending {
  var opened = sitting.open(options)
  destination = options.bulletin else options.file
  sitting.check_destination(destination)

  // The screen catches these itself while it's open. This covers them from the instant it closes.
  sockets.ignore_signals([:int, :quit, :term, :hup], () => work_on(edit opened, destination))
}

// This is public so that machine.tests can run it.
pub fn main() -> u8 {
  options = cli.read<Options>("quakesort") catch e { return cli.report(e) }
  ending = run(options) catch failure { return io.report(1, "quakesort: {failure.message}") }
  match ending {
    :quit => 0
    :interrupted => 130
  }
}
