import system { FakeDisk }
import tasks

with Fs, Disk, FileInfo, FileControl = FakeDisk.new()

const original = "Revised bulletin\nas it was\n"

fn revision(analyst: Str) -> Text { "Revised bulletin\nby {analyst}\n" }

test "of three who save at once, one succeeds and the others are refused" {
  io.save("out.txt", original)
  analysts: [Str] = ["Ana", "Bea", "Cata"]
  outcomes = simulate(only: [], () => tasks.map(analysts, analyst => {
    save("out.txt", revision(analyst), original, none) catch e {
      return if e is Refusal(:unseen_bulletin(_)) { "refused" } else { "failed" }
    }

    "saved"
  }))

  expect outcomes.sorted() == ["refused", "refused", "saved"]
  winner = outcomes.find("saved") else panic("one saved")
  expect io.read_text("out.txt") == revision(analysts[winner])
}

fn is_saved(text: Str) -> Bool {
  save("out.txt", text, original, none) catch _ { return false }
  true
}

test "a power cut leaves a whole bulletin, which is the new one if the save succeeded" {
  io.save("out.txt", original)
  Disk.power_loss_after = each(0..12)
  has_succeeded = is_saved(revision("Ana"))
  Disk.restart(each(0..10))
  found = io.read_text("out.txt")
  expect found == revision("Ana") or found == original and not has_succeeded
}

test "work that's rescued never replaces other work, even at the same instant" {
  analysts: [Str] = ["Ana", "Bea", "Cata"]
  names =
    simulate(only: [], () => tasks.map(analysts, analyst => rescue("kept", revision(analyst))))
  for at, name in names { expect io.read_text(name) == revision(analysts[at]) }
}
