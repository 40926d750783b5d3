import server/scenarios { run_command, write_file }
import ./machine { deep_options, deep_readings, finish, on_machine, press, saved, start }

const deep_line = "Assumed: tolerance 0.50 s, P speed 7.80 km/s, Vp/Vs 1.800, depth 80 km"

test "options set the assumptions, within their ranges" with scenarios {
  on_machine(() => {
    program = start("readings.csv out.txt --tolerance 0.5 --vp 6 --vp-vs 2 --depth 10")
    press(program, "", "tolerance 0.50s")
    press(program, "", "18 km away  implies 03:14:14.00")
    program.type_text("q")
    expect program.wait_for_exit(5s) == 0

    for option in ["--vp-vs 1", "--tolerance -1", "--vp 0", "--depth 7000"] {
      expect run_command("readings.csv {option}").exit_code == 2
    }
  })
}

test "= widens the tolerance as + does, and neither goes past an hour" with scenarios {
  on_machine(() => {
    key = each("=", "+")
    program = start("example.csv out.txt")
    press(program, key, "tolerance 1.60s")
    finish(program, "qy")

    widest = start("example.csv out.txt --tolerance 3600")
    press(widest, key, "The tolerance can't go any further.")
    finish(widest, "q")
  })
}

test "the options decide the location, on the screen and in the bulletin" with scenarios {
  on_machine(() => {
    write_file("deep.csv", deep_readings)
    for arguments in ["deep.csv out.txt {deep_options}", "out.txt"] {
      program = start(arguments)
      press(program, "", "31.50S 72.00W")
      finish(program, "wq")
      expect saved().contains(deep_line)
      expect saved().contains("Location: 31.50S 72.00W, misfit 0.0 km")
    }
  })
}

test "an option that's given again overrides the bulletin's, and leaves the others" with scenarios {
  on_machine(() => {
    write_file("deep.csv", deep_readings)
    finish(start("deep.csv out.txt {deep_options}"), "wq")
    (option, was, becomes) = each(
      ("--tolerance 0", "0.50", "0.00"),
      ("--vp 6.5", "7.80", "6.50"),
      ("--vp-vs 1.75", "1.800", "1.750"),
      ("--depth 25", "depth 80", "depth 25"),
    )

    finish(start("out.txt {option}"), "wq")
    expect saved().contains(deep_line.replace(was, becomes))
    expect not saved().contains("31.50S 72.00W")
  })
}

test "an option that differs from the bulletin's is unsaved work" with scenarios {
  on_machine(() => {
    finish(start("readings.csv out.txt"), "wq")
    program = start("out.txt {each("--tolerance 0.1", "--vp 7", "--vp-vs 2", "--depth 80")}")
    press(program, "q", "Quit anyway?")
    finish(program, "y")
  })
}

test "an option isn't unsaved work if the bulletin has it too, or there's none yet" with scenarios {
  on_machine(() => {
    finish(start("readings.csv out.txt {deep_options}"), "q")
    finish(start("readings.csv out.txt {deep_options}"), "wq")
    finish(start("out.txt {deep_options}"), "q")
    finish(start("out.txt --tolerance 0.6"), "-q")
  })
}
