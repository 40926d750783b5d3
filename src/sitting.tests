import sim
import server/scenarios { becomes_true, read_file, run_command, wait, write_file }
import ./machine {
  finish, interrupt, notice_at_start, on_machine, press, readings, saved, saved_words, screen,
  start,
}
import ./samples

// Saving and carrying on

test "a bulletin is saved, and carried on with under its own assumptions" with scenarios {
  on_machine(() => {
    finish(start("readings.csv out.txt --vp-vs 2"), "x+wq")
    expect saved().contains("1 event, 1 leftover") and read_file("readings.csv") == readings

    program = start("out.txt")
    press(program, "", "tolerance 1.60s")
    finish(program, "\tawq")
    expect saved().contains("1 event, 0 leftovers") and saved().contains("Vp/Vs 2.000")
  })
}

test "P-only readings are saved, and reopen as they were" with scenarios {
  on_machine(() => {
    write_file("both.csv", samples.example_with_p_only)
    finish(start("both.csv out.txt"), "wq")
    first = saved()
    expect first.contains("Totals: 36 readings, 6 events, 5 leftovers\n")
    expect first.contains("Stations: 11, of which 5 outside")
      and first.contains("Event F\n  Began: unknown\n")
    expect saved_words("MT05")[4..] == ["-", "2027-01-05T03:14:03.883Z", "-3.43s", "stray"]
    sections = first.split_text("\n\n").list()
    expect sections[3].starts_with("Event B\n")
      and sections[3].lines().last_items(2).all(row => row.ends_with(" unchecked"))
    expect sections[7].starts_with("Leftovers\n")
      and sections[7].lines().any(row => row.starts_with("  VA03 ") and row.ends_with(" -"))

    expect notice_at_start("out.txt") == ""
    finish(start("out.txt"), "wq")
    expect saved() == first

    program = start("out.txt --vp 6")
    press(program, "j".repeat(10), "CO01 P -0.89s")
    expect screen(program).contains("│VA03 P 03:19:29.90      │")
    finish(program, "qy")
  })
}

// Quitting with unsaved work

test "quitting with unsaved work asks first" with scenarios {
  on_machine(() => {
    program = start("readings.csv out.txt")
    press(program, "xqq", "Quit anyway?")
    press(program, "n", "w save  q quit")
    finish(program, "qy")
    finish(start("readings.csv out.txt"), "xuq")
    expect read_file("out.txt") is none

    finish(start("readings.csv out.txt"), "xqw")
    expect saved().contains("1 leftover")
  })
}

test "any kind of change is unsaved work, before a save or after one" with scenarios {
  on_machine(() => {
    earlier = each("", "w", "+w", "-w")
    change = each("-", "+", "x", "n", "s", "m\tm")
    program = start("readings.csv out.txt")
    press(program, "{earlier}{change}q", "Quit anyway?")
    finish(program, "y")
  })
}

test "undoing or redoing past a save is unsaved work, and coming back to it isn't" with scenarios {
  on_machine(() => {
    (away, back) = each(("xwu", "r"), ("xuwr", "u"), ("-w+", "-"))
    program = start("readings.csv out.txt")
    press(program, "{away}q", "Quit anyway?")
    finish(program, "n{back}q")
  })
}

test "saving on the way out asks too, and stays open if the save doesn't happen" with scenarios {
  on_machine(() => {
    finish(start("readings.csv out.txt"), "wq")
    before = saved()
    program = start("readings.csv out.txt")
    press(program, "xqw", "Replace it?")
    press(program, "nq", "Quit anyway?")
    expect saved() == before
    finish(program, "wy")
    expect saved().contains("1 leftover")
  })
}

// Which files a save replaces

test "a file that isn't a bulletin is never replaced" with scenarios {
  on_machine(() => {
    for arguments in ["readings.csv", "readings.csv ./readings.csv"] {
      ended = run_command(arguments)
      expect ended.exit_code == 1 and ended.stderr.contains("isn't a bulletin")
    }

    program = start("readings.csv out.txt")
    write_file("out.txt", "shopping list")
    press(program, "xqw", "Not saved")
    finish(program, "qy")
    expect saved() == "shopping list" and read_file("readings.csv") == readings
  })
}

test "a bulletin that has changed since her last save is replaced only if she says y"
    with scenarios {
  on_machine(() => {
    program = start("readings.csv out.txt")
    press(program, "w", "Saved 1 event, 0 leftovers")
    press(program, "xw", "Saved 1 event, 1 leftover")
    edited = saved().replace("Event A", "Event Illapel")
    write_file("out.txt", edited)

    press(program, "wwq \rx", "Replace it?")
    press(program, each("n", "\x1b"), "w save  q quit")
    expect saved() == edited

    press(program, "wy", "Saved")
    expect saved().contains("Event A")

    // Her answer doesn't cover the next time, or a file that has stopped being a bulletin.
    write_file("out.txt", edited)
    press(program, "w", "Replace it?")
    write_file("out.txt", readings)
    press(program, "y", "isn't a bulletin")
    expect saved() == readings
    finish(program, "q")
  })
}

test "y doesn't cover a bulletin that was saved while she was being asked" with scenarios {
  on_machine(() => {
    finish(start("example.csv out.txt"), "wq")
    (first, second, third) = (start("out.txt"), start("out.txt"), start("out.txt"))
    press(second, "xw", "Saved 5 events, 5 leftovers")
    press(first, "sqw", "Replace it?")
    expect not screen(first).contains("It has changed again.")
    press(third, "xxwy", "Saved 5 events, 6 leftovers")
    thirds = saved()

    press(first, "y", "It has changed again.")
    expect saved() == thirds
    expect screen(first).contains("Replace it?") and screen(first).contains("unsaved")

    if each(true, false) {
      finish(first, "y")
      expect saved().contains("6 events, 4 leftovers")
    } else {
      press(first, "n", "w save  q quit")
      expect saved() == thirds and screen(first).contains("unsaved")
      finish(first, "qy")
    }

    for other in [second, third] { finish(other, "q") }
  })
}

test "no bulletin is replaced unless she loaded it, saved it or said y about that very one"
    with scenarios {
  on_machine(() => {
    finish(start("readings.csv out.txt"), "wq")
    original = saved()
    program = start("out.txt")
    press(program, "+", "unsaved")
    hers = original.replace("tolerance 1.50", "tolerance 1.60")

    // What she last loaded or saved, and what was there when the question on the screen came up.
    var known = original, asked_about: Text? = none
    for _ in 0..3 {
      // Before each of her tries, anything may have happened to the file.
      there = each(
        saved(),
        "",
        original,
        original.replace(" A\n", " B\n"),
        original.replace(" A\n", " C\n"),
      )
      write_file("out.txt", there)
      typed = if asked_about is none { "w" } else { each("y", "nw") }
      program.type_text(typed)
      wait(1s)

      is_allowed = there == "" or there == known or typed == "y" and asked_about == there
      expect saved() == if is_allowed { hers } else { there }
      (known, asked_about) = if is_allowed { (hers, none) } else { (known, there) }

      shown = screen(program)
      expect shown.contains("Replace it?") == not is_allowed
      expect shown.contains("It has changed again.") == (typed == "y" and not is_allowed)
      expect shown.contains("unsaved") == (known != hers)
    }

    interrupt(program, :ctrl_c)
  })
}

test "of two analysts who save at once, the second is asked" with scenarios {
  on_machine(() => {
    (first, second) = (start("readings.csv out.txt"), start("readings.csv out.txt"))

    // A save that's held up for 5 s rightly gives up, and isn't asked.
    sim.set_max_delay(200ms)
    simulate(only: [], () => {
      first.type_text("xw")
      second.type_text("xxw")
      expect becomes_true(10s, () => [first, second].any(it => screen(it).contains("Replace it?")))
    })

    is_first_asked = screen(first).contains("Replace it?")
    (asked, other) = if is_first_asked { (first, second) } else { (second, first) }
    press(other, "", "Saved")
    press(asked, "n", "unsaved")
    expect saved().contains(if is_first_asked { "2 leftovers" } else { "1 leftover" })
    finish(asked, "qwy")
    expect saved().contains(if is_first_asked { "1 leftover" } else { "2 leftovers" })
  })
}

// Saves that fail

test "a place that could never be saved to is reported before any work is done" with scenarios {
  on_machine(() => {
    write_file("folder/notes.txt", "notes")
    for arguments in ["readings.csv folder", "readings.csv folder/notes.txt"] {
      ended = run_command(arguments)
      expect ended.exit_code == 1 and ended.stderr.contains("folder")
    }
  })
}

test "a save that fails says how to keep the work" with scenarios {
  on_machine(() => {
    program = start("readings.csv missing/out.txt")
    press(program, "xw", "another file.")
    expect screen(program).contains("Not saved") and screen(program).contains("unsaved")
    finish(program, "qy")
  })
}

test "whatever the disk does, a bulletin is whole, and is saved if the screen says so"
    with scenarios {
  on_machine(() => {
    finish(start("readings.csv out.txt"), "wq")
    before = saved()
    program = start("out.txt")
    simulate(() => {
      program.type_text("xw")
      wait(60s)
    })

    is_new = saved().contains("1 leftover") and saved().ends_with("End of bulletin\n")
    expect is_new or saved() == before and not screen(program).contains("Saved")
  })
}
