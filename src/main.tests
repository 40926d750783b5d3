import server/scenarios { run_command }
import ./machine { on_machine, start }

test "the readings are shown until q is pressed" with scenarios {
  on_machine(() => {
    program = start("readings.csv out.txt")
    program.type_text("q")
    expect program.wait_for_exit(5s) == 0
  })
}

test "it says so if there's no terminal" with scenarios {
  on_machine(() => {
    ended = run_command("readings.csv out.txt")
    expect ended.exit_code == 1 and ended.stderr.contains("can't use the terminal")
  })
}
