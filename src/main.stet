// quakesort FILE
//
// Shows the station readings in FILE, for an analyst to sort into earthquakes.
import cli
import io
import screen_io { ScreenIo }
import system
import terminal
import extra/term_ui as ui
import ./reading { Reading }
import ./readings_file
import ./view

// Sorts station readings into earthquakes.
data Options {
  file: cli.File,  // readings in CSV
}

Options is cli.Cli { file as "FILE" }

// How long the program has to finish after a signal such as SIGTERM.
const time_to_stop = 5s

type Failure { message: LogLine }

fn load(file: cli.File) -> List<Reading> {
  text = io.read_text(file.path()) catch e { fail Failure { message: "{e}" } }
  listed = readings_file.parse(text) catch bad {
    fail Failure { message: "{file}, line {bad.line}: {system.unquoted_line(bad.reason)}" }
  }

  listed.map(listing => listing.reading)
}

fn run_on_screen(edit readings: List<Reading>) -> ui.Ending {
  (ending, received) = terminal.full_screen(time_to_stop, screen => with ScreenIo = screen.io() {
    ui.run(edit readings, (edit draft, edit provider) => with ui.View = edit provider {
      view.show(draft)
    })
  }) catch e {
    fail Failure { message: "can't use the terminal: {e}" }
  }

  // This takes effect when main returns.
  if received is some(signal) { Signals.exit_with_signal(signal) }
  ending
}

fn run(options: Options) -> ui.Ending {
  var readings = load(options.file)
  run_on_screen(edit readings)
}

fn main() -> u8 {
  options = cli.read<Options>("quakesort") catch e { return cli.report(e) }
  ending = run(options) catch failure { return io.report(1, "quakesort: {failure.message}") }
  match ending {
    :quit => 0
    :interrupted => 130
  }
}
