import server/scenarios { HostProcess, main_host, read_file, write_file }
import ./machine {
  Interruption, all_files, deep_options, files_added_to, finish, interrupt, on_machine, press,
  saved, start,
}

// What's in the file that the program said it kept her work in.
fn kept_work(program: HostProcess) -> Text {
  output = program.stderr()
  (_, some(name)) =
    output.cut_text("your unsaved work is in ") else panic("it didn't say: {output}")
  read_file(name.trim()) else panic("there's no such file: {output}")
}

type Obstacle = nothing | earlier_work | plain_file | closed_folder

// Puts the obstacle where a folder for unsaved work would be. Returns true if it's in the way.
fn set_up(obstacle: Obstacle, folder: Str) -> Bool {
  match obstacle {
    :nothing => {}
    :earlier_work | :closed_folder => write_file("{folder}/earlier.txt", "earlier work")
    :plain_file => write_file(folder, "in the way")
  }

  if obstacle is :closed_folder { main_host().edit_disk(disk => disk.denied.push(folder)) }
  obstacle is :plain_file | :closed_folder
}

test "unsaved work outlives Ctrl-C or a signal" with scenarios {
  on_machine(() => {
    program = start("readings.csv out.txt")
    press(program, "x", "unsaved")
    interrupt(program, each(Interruption.all))
    expect kept_work(program).contains("1 event, 1 leftover")
    expect read_file("out.txt") is none
  })
}

test "the work that's kept is the bulletin that w would have saved" with scenarios {
  on_machine(() => {
    keys = each("-", "x", "s+")
    finish(start("readings.csv out.txt {deep_options}"), "{keys}wq")
    program = start("readings.csv other.txt {deep_options}")
    program.type_text("{keys}{each("", "q", " l", "?")}\x03")
    expect program.wait_for_exit(10s) == 130
    expect kept_work(program) == saved()
  })
}

test "nothing is kept if it's all saved, or if she chose to throw it away" with scenarios {
  on_machine(() => {
    program = start("readings.csv out.txt")
    (keys, exit_code) = each(("\x03", 130), ("xw\x03", 130), ("xqy", 0))
    program.type_text(keys)
    expect program.wait_for_exit(10s) == exit_code and program.stderr() == ""
  })
}

test "after a hangup, work that the working folder can't take is beside the bulletin"
    with scenarios {
  on_machine(() => {
    main_host().edit_disk(disk => disk.folders["/out"] = true)
    is_blocked = each(true, false)
    if is_blocked { write_file("quakesort-unsaved", "in the way") }
    earlier = all_files()

    program = start("example.csv ../out/b.txt")
    press(program, "s", "unsaved")
    program.signal(:hup)
    expect program.wait_for_exit(10s) == 129

    [(path, text)] = files_added_to(earlier) else panic("her work isn't in one new file")
    expect path.starts_with(
      if is_blocked { "/out/quakesort-unsaved/" } else { "quakesort-unsaved/" }
    )
    expect text.contains("6 events, 4 leftovers")
    expect main_host().edit_disk(disk => disk.is_folder("/out/quakesort-unsaved")) == is_blocked
  })
}

test "unsaved work is printed if it can't be kept" with scenarios {
  on_machine(() => {
    write_file("quakesort-unsaved", "in the way")
    program = start("readings.csv out.txt")
    program.type_text("x\x03")
    expect program.wait_for_exit(10s) == 130
    expect program.terminal_output().contains("Totals: 2 readings, 1 event, 1 leftover")
  })
}

test "unsaved work is printed if it can't be kept beside the bulletin either" with scenarios {
  on_machine(() => {
    write_file("quakesort-unsaved", "in the way")
    write_file("/out/quakesort-unsaved", "also in the way")
    earlier = all_files()

    program = start("example.csv ../out/b.txt")
    program.type_text("s\x03")
    expect program.wait_for_exit(10s) == 130
    expect program.terminal_output().contains("6 events, 4 leftovers\r\n")
    expect files_added_to(earlier).is_empty()
  })
}

test "work is kept in the first place that can take it, or else printed, and no file is changed"
    with scenarios {
  on_machine(() => {
    // Where it saves to is all that counts, however that's named, and whether or not it's there.
    (arguments, beside) = each(
      ("readings.csv out/b.txt", "out/quakesort-unsaved"),
      ("/old/b.txt", "/old/quakesort-unsaved"),
      ("/old/b.txt ../new/b.txt", "/new/quakesort-unsaved"),
    )

    finish(start("readings.csv out.txt"), "wq")
    write_file("/old/b.txt", saved())
    finish(start("out.txt"), "xwq")
    usable = ["quakesort-unsaved", beside].filter(folder => not set_up(each(Obstacle.all), folder))
    earlier = all_files()

    program = start(arguments)
    press(program, "x", "unsaved")
    interrupt(program, each(Interruption.all))

    added = files_added_to(earlier)
    is_printed = program.terminal_output().contains(saved().replace("\n", "\r\n"))
    expect is_printed == usable.is_empty()
    if usable.first() is some(folder) {
      expect added.size == 1 and added[0].0.starts_with("{folder}/") and added[0].1 == saved()
      expect kept_work(program) == saved()
    } else {
      expect added.is_empty()
    }
  })
}
