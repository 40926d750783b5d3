import file_details
import system { FakeDisk }
import tasks
import ./samples { example, example_catalog }

with Fs, Disk, FileInfo, FileControl = FakeDisk.new()

const original = "Revised bulletin\nas it was\n"

fn revision(analyst: Str) -> Text { "Revised bulletin\nby {analyst}\n" }

test "of three who save at once, one succeeds and the others are refused" {
  io.save("out.txt", original)
  analysts: [Str] = ["Ana", "Bea", "Cata"]
  outcomes = simulate(only: [], () => tasks.map(analysts, analyst => {
    save("out.txt", revision(analyst), original, none) catch e {
      return if e is Refusal(:unseen_bulletin(_)) { "refused" } else { "failed" }
    }

    "saved"
  }))

  expect outcomes.sorted() == ["refused", "refused", "saved"]
  winner = outcomes.find("saved") else panic("one saved")
  expect io.read_text("out.txt") == revision(analysts[winner])
}

fn is_saved(text: Str) -> Bool {
  save("out.txt", text, original, none) catch _ { return false }
  true
}

test "a power cut leaves a whole bulletin, which is the new one if the save succeeded" {
  io.save("out.txt", original)
  Disk.power_loss_after = each(0..12)
  has_succeeded = is_saved(revision("Ana"))
  Disk.restart(each(0..10))
  found = io.read_text("out.txt")
  expect found == revision("Ana") or found == original and not has_succeeded
}

test "work that's rescued never replaces other work, even at the same instant" {
  analysts: [Str] = ["Ana", "Bea", "Cata"]
  names =
    simulate(only: [], () => tasks.map(analysts, analyst => rescue("kept", revision(analyst))))
  for at, name in names { expect io.read_text(name) == revision(analysts[at]) }
}

fn catalog_by(analyst: Str) -> Text { "{example_catalog}{analyst},,,,,,,1,0\n" }

test "an export takes the place of nothing, an empty file or a catalog" {
  earlier: Text? = each(none, "", catalog_by("Bea"))
  if earlier is some(text) { io.save("out.csv", text) }
  export("out.csv", example_catalog, "out.txt")
  expect io.read_text("out.csv") == example_catalog and not io.exists("out.txt")
}

test "an export leaves any other file as it is, even behind a link" {
  held: [u8] = each(example.bytes, original.bytes, "event,began\n".bytes, "\n".bytes, [0xff, 0])
  io.save("hers", held)
  if each(true, false) {
    io.rename("hers", "out.csv")
  } else {
    file_details.make_symlink("hers", "out.csv")
  }

  expect export("out.csv", example_catalog, "out.txt") fails ExportRefusal.not_a_catalog
  expect io.read("out.csv") == held
}

type Alias = same_name | link_to_bulletin | link_to_catalog

test "an export never writes the bulletin, saved or not, by whatever name" {
  alias = each(Alias.all)
  bulletin_path: Path = if alias is :same_name { "./out.csv" } else { "out.txt" }
  if alias is :link_to_bulletin { file_details.make_symlink("out.txt", "out.csv") }
  if alias is :link_to_catalog { file_details.make_symlink("out.csv", "out.txt") }

  earlier: Text? = each(none, "", original)
  if earlier is some(text) { io.save(bulletin_path, text) }
  expect export("out.csv", example_catalog, bulletin_path) fails ExportRefusal.same_as_bulletin
  expect earlier == if io.stat(bulletin_path) is none { none } else { io.read_text(bulletin_path) }
}

test "of three who export at once, each succeeds and one's catalog is left whole" {
  analysts: [Str] = ["Ana", "Bea", "Cata"]
  _ = simulate(
    only: [],
    () => tasks.map(analysts, analyst => export("out.csv", catalog_by(analyst), "out.txt")),
  )
  expect analysts.map(catalog_by).has(io.read_text("out.csv"))
}

fn is_exported(text: Str) -> Bool {
  export("out.csv", text, "out.txt") catch _ { return false }
  true
}

test "of an export and another's save to the same file at once, just one succeeds" {
  (has_exported, has_saved) = simulate(
    only: [],
    () => tasks.all(
      () => is_exported(example_catalog),
      () => {
        save("out.csv", original, "", none) catch _ { return false }
        true
      },
    ),
  )

  expect has_exported != has_saved
  expect io.read_text("out.csv") == if has_saved { original } else { example_catalog }
}

test "a power cut leaves a whole catalog, which is the new one if the export succeeded" {
  io.save("out.csv", example_catalog)
  Disk.power_loss_after = each(0..12)
  has_succeeded = is_exported(catalog_by("Ana"))
  Disk.restart(each(0..10))
  found = io.read_text("out.csv")
  expect found == catalog_by("Ana") or found == example_catalog and not has_succeeded
}
