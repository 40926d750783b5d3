// These tests run the real main on a simulated machine.
import extra/tui
import server/scenarios { HostProcess, becomes_true, run_command, start_command, write_file }

const readings = """
  event,station,latitude,longitude,p_time,s_time
  A,CO03,-30.8,-70.7,2027-01-05T03:14:17Z,2027-01-05T03:14:20Z
  A,VA01,-33.0,-71.6,2027-01-05T03:14:21Z,2027-01-05T03:14:27Z
  """

fn on_machine(story: fn()) {
  scenarios.run(main, autostart: false, files: [("readings.csv", readings)], story)
}

fn screen(program: HostProcess) -> Text {
  var pane = tui.Pane.new(80, 24, 0)
  _ = pane.push(program.terminal_output().bytes)
  pane.frame(0).text()
}

// Types the keys, and waits for the screen to show the text.
fn press(program: HostProcess, keys: Str, expected: Str) {
  program.type_text(keys)
  expect becomes_true(5s, () => screen(program).contains(expected))
}

fn start(arguments: Str) -> HostProcess {
  program = start_command(arguments, has_terminal: true)
  press(program, "", "CO03")
  program
}

test "the readings are shown until q is pressed" with scenarios {
  on_machine(() => {
    program = start("readings.csv")
    program.type_text("q")
    expect program.wait_for_exit(5s) == 0
  })
}

test "a file that can't be used is reported" with scenarios {
  on_machine(() => {
    write_file("bad.csv", readings.replace("14:27", "14:20"))
    bad = run_command("bad.csv")
    expect bad.exit_code == 1
    expect bad.stderr.contains("line 3: the S wave must arrive after the P wave")

    missing = run_command("missing.csv")
    expect missing.exit_code == 1 and missing.stderr.contains("no such file")
  })
}

test "it says so if there's no terminal" with scenarios {
  on_machine(() => {
    ended = run_command("readings.csv")
    expect ended.exit_code == 1 and ended.stderr.contains("can't use the terminal")
  })
}

test "options set the assumptions, within their ranges" with scenarios {
  on_machine(() => {
    program = start("readings.csv --tolerance 0.5 --vp 6 --vp-vs 2 --depth 10")
    press(program, "", "tolerance 0.50s")
    press(program, "", "18 km away  implies 03:14:14.00")
    program.type_text("q")
    expect program.wait_for_exit(5s) == 0

    for option in ["--vp-vs 1", "--tolerance -1", "--vp 0", "--depth 7000"] {
      expect run_command("readings.csv {option}").exit_code == 2
    }
  })
}
