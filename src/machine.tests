// Helpers for the tests that run the real main on a simulated machine.
import extra/tui
import server/scenarios { HostProcess, becomes_true, main_host, read_file, start_command }
import ./main
import ./samples { example }

pub const readings = """
  event,station,latitude,longitude,p_time,s_time
  A,CO03,-30.8,-70.7,2027-01-05T03:14:17Z,2027-01-05T03:14:20Z
  A,VA01,-33.0,-71.6,2027-01-05T03:14:21Z,2027-01-05T03:14:27Z
  """

// An earthquake at 03:14:00, 80 km below 31.50S 72.00W, where P goes at 7.8 km/s and Vp/Vs is 1.8.
pub const deep_readings = """
  event,station,latitude,longitude,p_time,s_time
  A,CO03,-30.8,-70.7,2027-01-05T03:14:21.258Z,2027-01-05T03:14:38.264Z
  A,VA01,-33.0,-71.6,2027-01-05T03:14:24.076Z,2027-01-05T03:14:43.337Z
  A,CO06,-30.7,-71.6,2027-01-05T03:14:16.036Z,2027-01-05T03:14:28.865Z
  A,CO02,-31.2,-71.0,2027-01-05T03:14:16.420Z,2027-01-05T03:14:29.555Z
  """

pub const deep_options = "--tolerance 0.5 --vp 7.8 --vp-vs 1.8 --depth 80"

pub fn on_machine(story: fn()) {
  scenarios.run(
    main.main,
    autostart: false,
    files: [("readings.csv", readings), ("example.csv", example)],
    story,
  )
}

pub fn screen(program: HostProcess) -> Text {
  var pane = tui.Pane.new(80, 24, 0)
  _ = pane.push(program.terminal_output().bytes)
  pane.frame(0).text()
}

// Types the keys, and waits for the screen to show the text.
pub fn press(program: HostProcess, keys: Str, expected: Str) {
  program.type_text(keys)
  expect becomes_true(5s, () => screen(program).contains(expected))
}

// The file has to have a reading from CO03 on its first screen.
pub fn start(arguments: Str) -> HostProcess {
  program = start_command(arguments, has_terminal: true)
  press(program, "", "CO03")
  program
}

// Types the keys, and expects them to quit.
pub fn finish(program: HostProcess, keys: Str) {
  program.type_text(keys)
  expect program.wait_for_exit(5s) == 0
}

pub type Interruption = ctrl_c | sigterm | hangup | end_of_input

pub fn interrupt(program: HostProcess, way: Interruption) {
  match way {
    :ctrl_c => program.type_text("\x03")
    :sigterm => program.signal(:term)
    :hangup => program.signal(:hup)
    :end_of_input => program.close_input()
  }

  expect program.wait_for_exit(10s) == [130, 143, 129, 130][Int(way)]
}

// Opens the files and quits, which is only a q away if nothing is unsaved. Returns the notice.
pub fn notice_at_start(arguments: Str) -> Text {
  program = start_command(arguments, has_terminal: true)
  press(program, "", "q quit")
  rows = screen(program).lines().map(row => Text(row.trim()))
  finish(program, "q")

  // It's between the selected reading's row, which is under the lanes, and the two rows of keys.
  lanes_end = rows.find_where(row => row.starts_with("╰")) else panic("there are no lanes")
  rows[lanes_end + 2..rows.size - 2].join(" ")
}

pub fn saved() -> Text { read_file("out.txt") else "" }

// The first row in out.txt that's from this station.
pub fn saved_row(station: Str) -> Text {
  row = saved().lines().first_where(line => line.starts_with("  {station} "))
    else panic("no such row")
  "{row}\n"
}

pub fn saved_words(station: Str) -> List<Text> {
  saved_row(station).words().map(word => Text(word))
}

// Each file's text, by its path from the working folder, which is /here, or else from the root.
pub fn all_files() -> Map<Text, Text> {
  main_host()
    .edit_disk(disk => Map.of_pairs(disk.files.map((path, held) => { (path, held.utf8_lossy()) })))
}

// Expects that all of the `earlier` files are as they were, and returns the others.
pub fn files_added_to(earlier: Map<Text, Text>) -> List<(Text, Text)> {
  now = all_files()
  for path, text in earlier { expect now.get(path) == text }
  now.map((path, text) => (path, text)).filter(((path, _)) => not earlier.has(path))
}
