import server/scenarios { main_host, read_file, start_command, wait, write_file }
import ./machine {
  all_files, deep_options, deep_readings, files_added_to, finish, on_machine, press, screen, start,
}
import ./samples { example, example_catalog }

fn exported() -> Text { read_file("night.csv") else "" }

// The example's catalog once A has been split.
fn split_catalog() -> Text {
  example_catalog.replace(
    "A,2027-01-05T03:14:07.313Z,-31.45,-71.96,0.5,,,9,4\n",
    "A,2027-01-05T03:14:07.240Z,-31.45,-71.96,0.5,,,5,0\n"
      + "A.2,2027-01-05T03:14:15.950Z,-32.18,-71.78,1.3,,,4,0\n",
  )
}

test "e writes a catalog beside the bulletin, and nothing else" with scenarios {
  on_machine(() => {
    earlier = all_files()
    program = start("example.csv night.txt")
    press(program, "e", "Exported 5 events to night.csv.")
    finish(program, "q")
    expect files_added_to(earlier) == [("night.csv", example_catalog)]
  })
}

test "each e brings the catalog up to date, and u doesn't undo it" with scenarios {
  on_machine(() => {
    program = start("example.csv night.txt")
    press(program, "ese", "Exported 6 events to night.csv.")
    expect screen(program).contains("unsaved") and exported() == split_catalog()
    press(program, "u", "Undone.")
    expect exported() == split_catalog() and not screen(program).contains("unsaved")
    press(program, "e", "Exported 5 events to night.csv.")
    expect exported() == example_catalog
    press(program, "req", "Quit anyway?")
    finish(program, "y")
    expect exported() == split_catalog() and read_file("night.txt") is none
  })
}

test "saving and quitting don't export, and a later sitting updates the catalog" with scenarios {
  on_machine(() => {
    finish(start("example.csv night.txt"), each("eswq", "esqw"))
    expect exported() == example_catalog
    before = read_file("night.txt")

    program = start("night.txt")
    press(program, "e", "Exported 6 events to night.csv.")
    expect exported() == split_catalog()
    finish(program, "-".repeat(12) + "eqy")
    expect exported().contains("\nC,2027-01-05T03:16:41.270Z,,,,,,3,1\n")
    expect read_file("night.txt") == before
  })
}

test "the options decide what's exported" with scenarios {
  on_machine(() => {
    write_file("deep.csv", deep_readings)
    program = start("deep.csv night.txt {deep_options}")
    press(program, "e", "Exported 1 event to night.csv.")
    finish(program, "q")
    expect exported().ends_with("Z,-31.50,-72.00,0.0,,,4,0\n")
  })
}

test "with no events, the catalog has only its first line" with scenarios {
  on_machine(() => {
    write_file("none.csv", "{example.lines()[0]}\n")
    program = start_command("none.csv night.txt", has_terminal: true)
    press(program, "", "q quit")
    press(program, "e", "Exported 0 events to night.csv.")
    finish(program, "q")
    expect exported() == "{example_catalog.lines()[0]}\n"
  })
}

test "the catalog has the bulletin's name, but for the last ending" with scenarios {
  on_machine(() => {
    main_host().edit_disk(disk => disk.folders["jan.5"] = true)
    (named, expected) = each(
      ("jan.5/night.v2.txt", "jan.5/night.v2.csv"),
      ("jan.5/night", "jan.5/night.csv"),
      ("jan.5/.night", "jan.5/.night.csv"),
      ("jan.5/./night.txt", "jan.5/./night.csv"),
    )

    program = start("example.csv {named}")
    press(program, "e", "Exported 5 events to {expected}.")
    finish(program, "q")
    expect read_file(expected) == example_catalog
  })
}

test "e does nothing unless she's browsing" with scenarios {
  on_machine(() => {
    (keys, shown) = each((" ", "Carrying"), ("m", "Merging"), ("sq", "Quit anyway?"))
    program = start("example.csv night.txt")
    press(program, keys, shown)
    before = screen(program)
    program.type_text("e")
    wait(1s)
    expect screen(program) == before
    finish(program, "\x1b?euq")
    expect read_file("night.csv") is none
  })
}

test "an export that fails says why, and she carries on" with scenarios {
  on_machine(() => {
    write_file("folder.csv/notes.txt", "notes")
    (named, why) = each(
      ("missing/night.txt", "\"missing/night.csv\": no such file or folder."),
      ("missing/..", "missing/.. isn't a file's name."),
      ("folder.txt", "\"folder.csv\": "),
      ("night.csv", "night.csv is the bulletin itself."),
      ("example.txt", "example.csv is already there, and isn't a catalog."),
      ("readings", "readings.csv is already there, and isn't a catalog."),
    )

    earlier = all_files()
    program = start("example.csv {named}")
    press(program, "se", "Not exported: {why}")
    expect screen(program).contains("6 events") and screen(program).contains("unsaved")
    press(program, "u", "5 events")
    finish(program, "q")
    expect files_added_to(earlier).is_empty()
  })
}

test "a later sitting's export replaces neither the readings nor the bulletin" with scenarios {
  on_machine(() => {
    named = each("example.txt", "night.csv")
    finish(start("example.csv {named}"), "wq")
    earlier = all_files()
    program = start(named)
    press(program, "se", "Not exported: ")
    finish(program, "qy")
    expect files_added_to(earlier).is_empty()
  })
}

test "whatever the disk does, a catalog is whole, and is new if the screen says so" with scenarios {
  on_machine(() => {
    write_file("night.csv", example_catalog)
    program = start("example.csv night.txt")
    simulate(() => {
      program.type_text("se")
      wait(60s)
    })

    expect exported() == split_catalog()
      or exported() == example_catalog and not screen(program).contains("Exported")
  })
}
