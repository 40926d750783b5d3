// Puts a bulletin or a catalog in its file, without destroying anything else that's there.
import file_details
import io
import time
import ./bulletin
import ./catalog

pub type Refusal =
  | not_a_bulletin
  | unseen_bulletin(Frozen<List<u8>>)  // this one, which this sitting didn't load or save

// `seen` is what the file held when this sitting last loaded or saved it, and `agreed_to` is what
// it held when she was asked, if she has said to replace that.
pub fn refusal(existing: [u8], seen: [u8], agreed_to: Frozen<List<u8>>?) -> Refusal? {
  // Nothing is replaced but a bulletin, and the very one that she has seen or agreed to replace.
  claim (result is none)
    == (existing.is_empty()
      or bulletin.is_bulletin(existing)
        and (existing == seen or agreed_to is some(agreed) and existing == agreed.value))
  claim if result is some(:unseen_bulletin(found)) { found.value == existing }

  if existing.is_empty() { return none }
  if not bulletin.is_bulletin(existing) { return :not_a_bulletin }
  if existing == seen or agreed_to is some(agreed) and existing == agreed.value { return none }
  :unseen_bulletin(Frozen.of(copy existing))
}

pub fn save(path: Path, text: Str, seen: Str, agreed_to: Frozen<List<u8>>?) {
  claim never uses files except [io.update]
  claim if succeeds { io.update returned _ }

  io.update(path, wait: 5s, existing => {
    // This is asked while other saves wait, of what the file holds then.
    claim succeeds == (refusal(existing else [], seen.bytes, agreed_to) is none)
    claim if succeeds { result == text.bytes }
    claim if fails Refusal(:unseen_bulletin(found)) { found.value == (existing else []) }

    if refusal(existing else [], seen.bytes, agreed_to) is some(reason) { fail reason }
    copy text.bytes
  })
}

// Unlike `io.is_same_file`, this also knows a file that isn't there yet, even behind a link. Where
// the links lead is only compared and never opened, so `resolve_link` can't choose a file to write.
fn leads_to(path: Path, other: Path) -> Bool {
  io.is_within(file_details.resolve_link(path), file_details.resolve_link(other))
}

pub type ExportRefusal = not_a_catalog | same_as_bulletin

// A catalog can always be made again, so one is replaced without asking. Its name isn't one that
// she chose, though, and may well be her readings file's.
pub fn export(path: Path, text: Str, bulletin_path: Path) {
  claim never uses files except [files.read, io.update]
  claim before io.update(_, _, _, _) { last leads_to returned false }
  claim if succeeds { io.update returned _ }

  if leads_to(path, bulletin_path) { fail ExportRefusal.same_as_bulletin }

  io.update(path, wait: 5s, existing => {
    // Nothing is replaced but an empty file or a catalog.
    claim succeeds == ((existing else []).is_empty() or catalog.is_catalog(existing else []))
    claim if succeeds { result == text.bytes }

    if existing is some(held) and not held.is_empty() and not catalog.is_catalog(held) {
      fail ExportRefusal.not_a_catalog
    }

    copy text.bytes
  })
}

// Keeps unfinished work in a new file, where it can't be taken for the bulletin that she meant to
// publish. Returns that file.
pub fn rescue(folder: Path, text: Str) -> Path {
  claim never uses files except [io.make_folders, io.save_new]
  claim if succeeds {
    any io.save_new(_, kept, _) returned _ { kept == text.bytes }
  }

  now = time.format(Clock.now()).replace(":", "")
  io.make_folders(folder)

  // One hangup can stop several sittings at the same instant.
  var name = "{now}.txt", number = 1
  loop {
    io.save_new("{folder}/{name}", text) catch io.Error { reason: :exists, .. } {
      number += 1
      name = "{now}-{number}.txt"
      continue
    }

    return "{folder}/{name}"
  }
}
