// These tests run the real main on a simulated machine.
import sim
import server/scenarios {
  HostProcess, becomes_true, main_host, read_file, run_command, start_command, wait, write_file,
}
import ./machine {
  Interruption, all_files, deep_line, deep_options, deep_readings, files_added_to, finish,
  interrupt, notice_at_start, on_machine, press, readings, saved, saved_words, screen, start,
}
import ./samples { example, example_catalog }

test "the readings are shown until q is pressed" with scenarios {
  on_machine(() => {
    program = start("readings.csv out.txt")
    program.type_text("q")
    expect program.wait_for_exit(5s) == 0
  })
}

test "it says so if there's no terminal" with scenarios {
  on_machine(() => {
    ended = run_command("readings.csv out.txt")
    expect ended.exit_code == 1 and ended.stderr.contains("can't use the terminal")
  })
}

test "options set the assumptions, within their ranges" with scenarios {
  on_machine(() => {
    program = start("readings.csv out.txt --tolerance 0.5 --vp 6 --vp-vs 2 --depth 10")
    press(program, "", "tolerance 0.50s")
    press(program, "", "18 km away  implies 03:14:14.00")
    program.type_text("q")
    expect program.wait_for_exit(5s) == 0

    for option in ["--vp-vs 1", "--tolerance -1", "--vp 0", "--depth 7000"] {
      expect run_command("readings.csv {option}").exit_code == 2
    }
  })
}

test "= widens the tolerance as + does, and neither goes past an hour" with scenarios {
  on_machine(() => {
    key = each("=", "+")
    program = start("example.csv out.txt")
    press(program, key, "tolerance 1.60s")
    finish(program, "qy")

    widest = start("example.csv out.txt --tolerance 3600")
    press(widest, key, "The tolerance can't go any further.")
    finish(widest, "q")
  })
}

test "a bulletin is saved, and carried on with under its own assumptions" with scenarios {
  on_machine(() => {
    finish(start("readings.csv out.txt --vp-vs 2"), "x+wq")
    expect saved().contains("1 event, 1 leftover") and read_file("readings.csv") == readings

    program = start("out.txt")
    press(program, "", "tolerance 1.60s")
    finish(program, "\tawq")
    expect saved().contains("1 event, 0 leftovers") and saved().contains("Vp/Vs 2.000")
  })
}

test "quitting with unsaved work asks first" with scenarios {
  on_machine(() => {
    program = start("readings.csv out.txt")
    press(program, "xqq", "Quit anyway?")
    press(program, "n", "w save  q quit")
    finish(program, "qy")
    finish(start("readings.csv out.txt"), "xuq")
    expect read_file("out.txt") is none

    finish(start("readings.csv out.txt"), "xqw")
    expect saved().contains("1 leftover")
  })
}

test "any kind of change is unsaved work, before a save or after one" with scenarios {
  on_machine(() => {
    earlier = each("", "w", "+w", "-w")
    change = each("-", "+", "x", "n", "s", "m\tm")
    program = start("readings.csv out.txt")
    press(program, "{earlier}{change}q", "Quit anyway?")
    finish(program, "y")
  })
}

test "undoing or redoing past a save is unsaved work, and coming back to it isn't" with scenarios {
  on_machine(() => {
    (away, back) = each(("xwu", "r"), ("xuwr", "u"), ("-w+", "-"))
    program = start("readings.csv out.txt")
    press(program, "{away}q", "Quit anyway?")
    finish(program, "n{back}q")
  })
}

test "a file that isn't a bulletin is never replaced" with scenarios {
  on_machine(() => {
    for arguments in ["readings.csv", "readings.csv ./readings.csv"] {
      ended = run_command(arguments)
      expect ended.exit_code == 1 and ended.stderr.contains("isn't a bulletin")
    }

    program = start("readings.csv out.txt")
    write_file("out.txt", "shopping list")
    press(program, "xqw", "Not saved")
    finish(program, "qy")
    expect saved() == "shopping list" and read_file("readings.csv") == readings
  })
}

test "a bulletin that has changed since her last save is replaced only if she says y"
    with scenarios {
  on_machine(() => {
    program = start("readings.csv out.txt")
    press(program, "w", "Saved 1 event, 0 leftovers")
    press(program, "xw", "Saved 1 event, 1 leftover")
    edited = saved().replace("Event A", "Event Illapel")
    write_file("out.txt", edited)

    press(program, "wwq \rx", "Replace it?")
    press(program, each("n", "\x1b"), "w save  q quit")
    expect saved() == edited

    press(program, "wy", "Saved")
    expect saved().contains("Event A")

    // Her answer doesn't cover the next time, or a file that has stopped being a bulletin.
    write_file("out.txt", edited)
    press(program, "w", "Replace it?")
    write_file("out.txt", readings)
    press(program, "y", "isn't a bulletin")
    expect saved() == readings
    finish(program, "q")
  })
}

test "y doesn't cover a bulletin that was saved while she was being asked" with scenarios {
  on_machine(() => {
    finish(start("example.csv out.txt"), "wq")
    (first, second, third) = (start("out.txt"), start("out.txt"), start("out.txt"))
    press(second, "xw", "Saved 5 events, 5 leftovers")
    press(first, "sqw", "Replace it?")
    expect not screen(first).contains("It has changed again.")
    press(third, "xxwy", "Saved 5 events, 6 leftovers")
    thirds = saved()

    press(first, "y", "It has changed again.")
    expect saved() == thirds
    expect screen(first).contains("Replace it?") and screen(first).contains("unsaved")

    if each(true, false) {
      finish(first, "y")
      expect saved().contains("6 events, 4 leftovers")
    } else {
      press(first, "n", "w save  q quit")
      expect saved() == thirds and screen(first).contains("unsaved")
      finish(first, "qy")
    }

    for other in [second, third] { finish(other, "q") }
  })
}

test "no bulletin is replaced unless she loaded it, saved it or said y about that very one"
    with scenarios {
  on_machine(() => {
    finish(start("readings.csv out.txt"), "wq")
    original = saved()
    program = start("out.txt")
    press(program, "+", "unsaved")
    hers = original.replace("tolerance 1.50", "tolerance 1.60")

    // What she last loaded or saved, and what was there when the question on the screen came up.
    var known = original, asked_about: Text? = none
    for _ in 0..3 {
      // Before each of her tries, anything may have happened to the file.
      there = each(
        saved(),
        "",
        original,
        original.replace(" A\n", " B\n"),
        original.replace(" A\n", " C\n"),
      )
      write_file("out.txt", there)
      typed = if asked_about is none { "w" } else { each("y", "nw") }
      program.type_text(typed)
      wait(1s)

      is_allowed = there == "" or there == known or typed == "y" and asked_about == there
      expect saved() == if is_allowed { hers } else { there }
      (known, asked_about) = if is_allowed { (hers, none) } else { (known, there) }

      shown = screen(program)
      expect shown.contains("Replace it?") == not is_allowed
      expect shown.contains("It has changed again.") == (typed == "y" and not is_allowed)
      expect shown.contains("unsaved") == (known != hers)
    }

    interrupt(program, :ctrl_c)
  })
}

test "saving on the way out asks too, and stays open if the save doesn't happen" with scenarios {
  on_machine(() => {
    finish(start("readings.csv out.txt"), "wq")
    before = saved()
    program = start("readings.csv out.txt")
    press(program, "xqw", "Replace it?")
    press(program, "nq", "Quit anyway?")
    expect saved() == before
    finish(program, "wy")
    expect saved().contains("1 leftover")
  })
}

test "a place that could never be saved to is reported before any work is done" with scenarios {
  on_machine(() => {
    write_file("folder/notes.txt", "notes")
    for arguments in ["readings.csv folder", "readings.csv folder/notes.txt"] {
      ended = run_command(arguments)
      expect ended.exit_code == 1 and ended.stderr.contains("folder")
    }
  })
}

test "of two analysts who save at once, the second is asked" with scenarios {
  on_machine(() => {
    (first, second) = (start("readings.csv out.txt"), start("readings.csv out.txt"))

    // A save that's held up for 5 s rightly gives up, and isn't asked.
    sim.set_max_delay(200ms)
    simulate(only: [], () => {
      first.type_text("xw")
      second.type_text("xxw")
      expect becomes_true(10s, () => [first, second].any(it => screen(it).contains("Replace it?")))
    })

    is_first_asked = screen(first).contains("Replace it?")
    (asked, other) = if is_first_asked { (first, second) } else { (second, first) }
    press(other, "", "Saved")
    press(asked, "n", "unsaved")
    expect saved().contains(if is_first_asked { "2 leftovers" } else { "1 leftover" })
    finish(asked, "qwy")
    expect saved().contains(if is_first_asked { "1 leftover" } else { "2 leftovers" })
  })
}

test "whatever the disk does, a bulletin is whole, and is saved if the screen says so"
    with scenarios {
  on_machine(() => {
    finish(start("readings.csv out.txt"), "wq")
    before = saved()
    program = start("out.txt")
    simulate(() => {
      program.type_text("xw")
      wait(60s)
    })

    is_new = saved().contains("1 leftover") and saved().ends_with("End of bulletin\n")
    expect is_new or saved() == before and not screen(program).contains("Saved")
  })
}

// What's in the file that the program said it kept her work in.
fn kept_work(program: HostProcess) -> Text {
  output = program.stderr()
  (_, some(name)) =
    output.cut_text("your unsaved work is in ") else panic("it didn't say: {output}")
  read_file(name.trim()) else panic("there's no such file: {output}")
}

test "unsaved work outlives Ctrl-C or a signal" with scenarios {
  on_machine(() => {
    program = start("readings.csv out.txt")
    press(program, "x", "unsaved")
    interrupt(program, each(Interruption.all))
    expect kept_work(program).contains("1 event, 1 leftover")
    expect read_file("out.txt") is none
  })
}

test "the work that's kept is the bulletin that w would have saved" with scenarios {
  on_machine(() => {
    keys = each("-", "x", "s+")
    finish(start("readings.csv out.txt {deep_options}"), "{keys}wq")
    program = start("readings.csv other.txt {deep_options}")
    program.type_text("{keys}{each("", "q", " l", "?")}\x03")
    expect program.wait_for_exit(10s) == 130
    expect kept_work(program) == saved()
  })
}

test "nothing is kept if it's all saved, or if she chose to throw it away" with scenarios {
  on_machine(() => {
    program = start("readings.csv out.txt")
    (keys, exit_code) = each(("\x03", 130), ("xw\x03", 130), ("xqy", 0))
    program.type_text(keys)
    expect program.wait_for_exit(10s) == exit_code and program.stderr() == ""
  })
}

test "unsaved work is printed if it can't be kept" with scenarios {
  on_machine(() => {
    write_file("quakesort-unsaved", "in the way")
    program = start("readings.csv out.txt")
    program.type_text("x\x03")
    expect program.wait_for_exit(10s) == 130
    expect program.terminal_output().contains("Totals: 2 readings, 1 event, 1 leftover")
  })
}

test "after a hangup, work that the working folder can't take is beside the bulletin"
    with scenarios {
  on_machine(() => {
    main_host().edit_disk(disk => disk.folders["/out"] = true)
    is_blocked = each(true, false)
    if is_blocked { write_file("quakesort-unsaved", "in the way") }
    earlier = all_files()

    program = start("example.csv ../out/b.txt")
    press(program, "s", "unsaved")
    program.signal(:hup)
    expect program.wait_for_exit(10s) == 129

    [(path, text)] = files_added_to(earlier) else panic("her work isn't in one new file")
    expect path.starts_with(
      if is_blocked { "/out/quakesort-unsaved/" } else { "quakesort-unsaved/" }
    )
    expect text.contains("6 events, 4 leftovers")
    expect main_host().edit_disk(disk => disk.is_folder("/out/quakesort-unsaved")) == is_blocked
  })
}

test "unsaved work is printed if it can't be kept beside the bulletin either" with scenarios {
  on_machine(() => {
    write_file("quakesort-unsaved", "in the way")
    write_file("/out/quakesort-unsaved", "also in the way")
    earlier = all_files()

    program = start("example.csv ../out/b.txt")
    program.type_text("s\x03")
    expect program.wait_for_exit(10s) == 130
    expect program.terminal_output().contains("6 events, 4 leftovers\r\n")
    expect files_added_to(earlier).is_empty()
  })
}

type Obstacle = nothing | earlier_work | plain_file | closed_folder

// Puts the obstacle where a folder for unsaved work would be. Returns true if it's in the way.
fn set_up(obstacle: Obstacle, folder: Str) -> Bool {
  match obstacle {
    :nothing => {}
    :earlier_work | :closed_folder => write_file("{folder}/earlier.txt", "earlier work")
    :plain_file => write_file(folder, "in the way")
  }

  if obstacle is :closed_folder { main_host().edit_disk(disk => disk.denied.push(folder)) }
  obstacle is :plain_file | :closed_folder
}

test "work is kept in the first place that can take it, or else printed, and no file is changed"
    with scenarios {
  on_machine(() => {
    // Where it saves to is all that counts, however that's named, and whether or not it's there.
    (arguments, beside) = each(
      ("readings.csv out/b.txt", "out/quakesort-unsaved"),
      ("/old/b.txt", "/old/quakesort-unsaved"),
      ("/old/b.txt ../new/b.txt", "/new/quakesort-unsaved"),
    )

    finish(start("readings.csv out.txt"), "wq")
    write_file("/old/b.txt", saved())
    finish(start("out.txt"), "xwq")
    usable = ["quakesort-unsaved", beside].filter(folder => not set_up(each(Obstacle.all), folder))
    earlier = all_files()

    program = start(arguments)
    press(program, "x", "unsaved")
    interrupt(program, each(Interruption.all))

    added = files_added_to(earlier)
    is_printed = program.terminal_output().contains(saved().replace("\n", "\r\n"))
    expect is_printed == usable.is_empty()
    if usable.first() is some(folder) {
      expect added.size == 1 and added[0].0.starts_with("{folder}/") and added[0].1 == saved()
      expect kept_work(program) == saved()
    } else {
      expect added.is_empty()
    }
  })
}

test "a save that fails says how to keep the work" with scenarios {
  on_machine(() => {
    program = start("readings.csv missing/out.txt")
    press(program, "xw", "another file.")
    expect screen(program).contains("Not saved") and screen(program).contains("unsaved")
    finish(program, "qy")
  })
}

test "the options decide the location, on the screen and in the bulletin" with scenarios {
  on_machine(() => {
    write_file("deep.csv", deep_readings)
    for arguments in ["deep.csv out.txt {deep_options}", "out.txt"] {
      program = start(arguments)
      press(program, "", "31.50S 72.00W")
      finish(program, "wq")
      expect saved().contains(deep_line)
      expect saved().contains("Location: 31.50S 72.00W, misfit 0.0 km")
    }
  })
}

test "an option that's given again overrides the bulletin's, and leaves the others" with scenarios {
  on_machine(() => {
    write_file("deep.csv", deep_readings)
    finish(start("deep.csv out.txt {deep_options}"), "wq")
    (option, was, becomes) = each(
      ("--tolerance 0", "0.50", "0.00"),
      ("--vp 6.5", "7.80", "6.50"),
      ("--vp-vs 1.75", "1.800", "1.750"),
      ("--depth 25", "depth 80", "depth 25"),
    )

    finish(start("out.txt {option}"), "wq")
    expect saved().contains(deep_line.replace(was, becomes))
    expect not saved().contains("31.50S 72.00W")
  })
}

test "an option that differs from the bulletin's is unsaved work" with scenarios {
  on_machine(() => {
    finish(start("readings.csv out.txt"), "wq")
    program = start("out.txt {each("--tolerance 0.1", "--vp 7", "--vp-vs 2", "--depth 80")}")
    press(program, "q", "Quit anyway?")
    finish(program, "y")
  })
}

test "an option isn't unsaved work if the bulletin has it too, or there's none yet" with scenarios {
  on_machine(() => {
    finish(start("readings.csv out.txt {deep_options}"), "q")
    finish(start("readings.csv out.txt {deep_options}"), "wq")
    finish(start("out.txt {deep_options}"), "q")
    finish(start("out.txt --tolerance 0.6"), "-q")
  })
}

test "P-only readings are saved, and reopen as they were" with scenarios {
  on_machine(() => {
    write_file("both.csv", samples.example_with_p_only())
    finish(start("both.csv out.txt"), "wq")
    first = saved()
    expect first.contains("Totals: 36 readings, 6 events, 5 leftovers\n")
    expect first.contains("Stations: 11, of which 5 outside")
      and first.contains("Event F\n  Began: unknown\n")
    expect saved_words("MT05")[4..] == ["-", "2027-01-05T03:14:03.883Z", "-3.43s", "stray"]
    sections = first.split_text("\n\n").list()
    expect sections[3].starts_with("Event B\n")
      and sections[3].lines().last_items(2).all(row => row.ends_with(" unchecked"))
    expect sections[7].starts_with("Leftovers\n")
      and sections[7].lines().any(row => row.starts_with("  VA03 ") and row.ends_with(" -"))

    expect notice_at_start("out.txt") == ""
    finish(start("out.txt"), "wq")
    expect saved() == first

    program = start("out.txt --vp 6")
    press(program, "j".repeat(10), "CO01 P -0.89s")
    expect screen(program).contains("│VA03 P 03:19:29.90      │")
    finish(program, "qy")
  })
}

fn exported() -> Text { read_file("night.csv") else "" }

// The example's catalog once A has been split.
fn split_catalog() -> Text {
  example_catalog.replace(
    "A,2027-01-05T03:14:07.313Z,-31.45,-71.96,0.5,,,9,4\n",
    "A,2027-01-05T03:14:07.240Z,-31.45,-71.96,0.5,,,5,0\n"
      + "A.2,2027-01-05T03:14:15.950Z,-32.18,-71.78,1.3,,,4,0\n",
  )
}

test "e writes a catalog beside the bulletin, and nothing else" with scenarios {
  on_machine(() => {
    earlier = all_files()
    program = start("example.csv night.txt")
    press(program, "e", "Exported 5 events to night.csv.")
    finish(program, "q")
    expect files_added_to(earlier) == [("night.csv", example_catalog)]
  })
}

test "each e brings the catalog up to date, and u doesn't undo it" with scenarios {
  on_machine(() => {
    program = start("example.csv night.txt")
    press(program, "ese", "Exported 6 events to night.csv.")
    expect screen(program).contains("unsaved") and exported() == split_catalog()
    press(program, "u", "Undone.")
    expect exported() == split_catalog() and not screen(program).contains("unsaved")
    press(program, "e", "Exported 5 events to night.csv.")
    expect exported() == example_catalog
    press(program, "req", "Quit anyway?")
    finish(program, "y")
    expect exported() == split_catalog() and read_file("night.txt") is none
  })
}

test "saving and quitting don't export, and a later sitting updates the catalog" with scenarios {
  on_machine(() => {
    finish(start("example.csv night.txt"), each("eswq", "esqw"))
    expect exported() == example_catalog
    before = read_file("night.txt")

    program = start("night.txt")
    press(program, "e", "Exported 6 events to night.csv.")
    expect exported() == split_catalog()
    finish(program, "-".repeat(12) + "eqy")
    expect exported().contains("\nC,2027-01-05T03:16:41.270Z,,,,,,3,1\n")
    expect read_file("night.txt") == before
  })
}

test "the options decide what's exported" with scenarios {
  on_machine(() => {
    write_file("deep.csv", deep_readings)
    program = start("deep.csv night.txt {deep_options}")
    press(program, "e", "Exported 1 event to night.csv.")
    finish(program, "q")
    expect exported().ends_with("Z,-31.50,-72.00,0.0,,,4,0\n")
  })
}

test "with no events, the catalog has only its first line" with scenarios {
  on_machine(() => {
    write_file("none.csv", "{example.lines()[0]}\n")
    program = start_command("none.csv night.txt", has_terminal: true)
    press(program, "", "q quit")
    press(program, "e", "Exported 0 events to night.csv.")
    finish(program, "q")
    expect exported() == "{example_catalog.lines()[0]}\n"
  })
}

test "the catalog has the bulletin's name, but for the last ending" with scenarios {
  on_machine(() => {
    main_host().edit_disk(disk => disk.folders["jan.5"] = true)
    (named, expected) = each(
      ("jan.5/night.v2.txt", "jan.5/night.v2.csv"),
      ("jan.5/night", "jan.5/night.csv"),
      ("jan.5/.night", "jan.5/.night.csv"),
      ("jan.5/./night.txt", "jan.5/./night.csv"),
    )

    program = start("example.csv {named}")
    press(program, "e", "Exported 5 events to {expected}.")
    finish(program, "q")
    expect read_file(expected) == example_catalog
  })
}

test "an export that fails says why, and she carries on" with scenarios {
  on_machine(() => {
    write_file("folder.csv/notes.txt", "notes")
    (named, why) = each(
      ("missing/night.txt", "\"missing/night.csv\": no such file or folder."),
      ("missing/..", "missing/.. isn't a file's name."),
      ("folder.txt", "\"folder.csv\": "),
      ("night.csv", "night.csv is the bulletin itself."),
      ("example.txt", "example.csv is already there, and isn't a catalog."),
      ("readings", "readings.csv is already there, and isn't a catalog."),
    )

    earlier = all_files()
    program = start("example.csv {named}")
    press(program, "se", "Not exported: {why}")
    expect screen(program).contains("6 events") and screen(program).contains("unsaved")
    press(program, "u", "5 events")
    finish(program, "q")
    expect files_added_to(earlier).is_empty()
  })
}

test "a later sitting's export replaces neither the readings nor the bulletin" with scenarios {
  on_machine(() => {
    named = each("example.txt", "night.csv")
    finish(start("example.csv {named}"), "wq")
    earlier = all_files()
    program = start(named)
    press(program, "se", "Not exported: ")
    finish(program, "qy")
    expect files_added_to(earlier).is_empty()
  })
}

test "e does nothing unless she's browsing" with scenarios {
  on_machine(() => {
    (keys, shown) = each((" ", "Carrying"), ("m", "Merging"), ("sq", "Quit anyway?"))
    program = start("example.csv night.txt")
    press(program, keys, shown)
    before = screen(program)
    program.type_text("e")
    wait(1s)
    expect screen(program) == before
    finish(program, "\x1b?euq")
    expect read_file("night.csv") is none
  })
}

test "whatever the disk does, a catalog is whole, and is new if the screen says so" with scenarios {
  on_machine(() => {
    write_file("night.csv", example_catalog)
    program = start("example.csv night.txt")
    simulate(() => {
      program.type_text("se")
      wait(60s)
    })

    expect exported() == split_catalog()
      or exported() == example_catalog and not screen(program).contains("Exported")
  })
}
