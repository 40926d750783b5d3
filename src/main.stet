// quakesort FILE
//
// Shows the station readings in FILE, for an analyst to sort into earthquakes.
import cli
import io
import screen_io { ScreenIo }
import system
import terminal
import extra/term_ui as ui
import ./app { App }
import ./assumptions { Assumptions, Depth, Speed }
import ./board { Listing }
import ./bulletin
import ./lanes { Tolerance }
import ./listings
import ./reading { SpeedRatio }
import ./readings_file
import ./view

// Sorts station readings into earthquakes.
data Options {
  file: cli.File,         // readings in CSV, or a bulletin to carry on with
  tolerance: Tolerance?,  // how far from a lane's time a reading may be (1.5)
  vp: Speed?,             // the P wave's speed (6.5)
  vp_vs: SpeedRatio?,     // how many times faster the P wave is than the S wave (1.75)
  depth: Depth?,          // how deep the earthquakes are taken to be (25)
}

Options is cli.Cli {
  file as "FILE",
  tolerance as "--tolerance SECONDS",
  vp as "--vp KM_PER_S",
  vp_vs as "--vp-vs RATIO",
  depth as "--depth KM"
}

// How long the program has to finish after a signal such as SIGTERM.
const time_to_stop = 5s

type Failure { message: LogLine }

fn parse(text: Str) -> (List<Listing>, Assumptions) {
  if bulletin.is_bulletin(text) {
    bulletin.parse(text)
  } else {
    (readings_file.parse(text), Assumptions {})
  }
}

fn Options.applied_to(self, assumed: Assumptions) -> Assumptions {
  Assumptions {
    tolerance: @tolerance else assumed.tolerance,
    p_speed: @vp else assumed.p_speed,
    ratio: @vp_vs else assumed.ratio,
    depth: @depth else assumed.depth,
  }
}

fn load(options: Options) -> App {
  text = io.read_text(options.file.path()) catch e { fail Failure { message: "{e}" } }
  (listed, assumed) = parse(text) catch bad {
    fail Failure { message: "{options.file}, line {bad.line}: {system.unquoted_line(bad.reason)}" }
  }

  (loaded, notice) = listings.to_board(listed)
  var state = App.new(loaded, options.applied_to(assumed))
  state.notice = notice
  state
}

fn run_on_screen(edit state: App) -> ui.Ending {
  (ending, received) = terminal.full_screen(time_to_stop, screen => with ScreenIo = screen.io() {
    ui.run(edit state, (edit draft, edit provider) => with ui.View = edit provider {
      view.show(edit draft)
    })
  }) catch e {
    fail Failure { message: "can't use the terminal: {e}" }
  }

  // This takes effect when main returns.
  if received is some(signal) { Signals.exit_with_signal(signal) }
  ending
}

fn run(options: Options) -> ui.Ending {
  var state = load(options)
  run_on_screen(edit state)
}

fn main() -> u8 {
  options = cli.read<Options>("quakesort") catch e { return cli.report(e) }
  ending = run(options) catch failure { return io.report(1, "quakesort: {failure.message}") }
  match ending {
    :quit => 0
    :interrupted => 130
  }
}
