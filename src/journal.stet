// Writes a pager's changes to its file, all or nothing, by way of an undo journal.
//
// The journal has what the file held before the commit. It's saved first and removed last, so a
// commit has happened exactly when its journal is gone.
import crc
import io
import ./pager { Damaged, Pager, is_intact, page_size, read_page, usable_size }
import ./turn { Refusal, Turn, is_ruled_out }

pub const journal_name = "journal"

// A journal is a head, then a page number and that page's old bytes for each entry, starting with
// the header's, and then a checksum of all that. The head has the magic, the file's page count
// before the commit and after it, and the new header's checksum.
//
// That checksum can't be the pages' own kind, CRC-32C, which is the same for every page that ends
// with its own. The first format's was, and a crash may have left such a journal.
const magic = "WRDGJNL2"
const first_format_magic = "WRDGJNL1"
const old_count_at = 8
const new_count_at = 12
const new_header_sum_at = 16
const head_size = 20
const entry_size = 4 + page_size

// The body has the whole order of a safe save, and turn.stet's `Stage` says what each check is for.
// The pager has the turn's own file. A failure may leave a journal, for the next turn's `recover`.
pub fn commit(edit turn: Turn, take pager: Pager) {
  // The file isn't touched until the journal is safe.
  claim before io.File.write_at(_, _, _) { save returned _ }
  claim before io.File.resize(_, _) { save returned _ }

  // Nor until the list is known to be in its place, and in no other. It's written only through what
  // the turn has open, and never by a path, which could lead to another list by now.
  claim before io.File.write_at(_, _, _) { may_edit() }
  claim before io.File.resize(_, _) { may_edit() }
  claim never uses files except [
    files.read,
    io.File.write_at,
    io.File.resize,
    io.File.sync,
    io.Folder.save_with,
    io.Folder.sync,
    io.Folder.remove,
  ]

  // And that journal is for the pages that have changed.
  claim before save(_, _, saved) {
    any Pager.seal returned changed { saved == changed }
  }

  // Once the file is touched, the journal stays until all the writes are safe, and only then is the
  // commit reported.
  claim before io.Folder.remove(_, _, _) {
    io.File.sync returned _ or (io.File.resize never called and io.File.write_at never called)
  }

  claim before io.File.write_at(_, _, _) { io.Folder.remove never called }
  claim before io.File.resize(_, _) { io.Folder.remove never called }
  claim before io.File.write_at(_, _, _) { io.File.sync never called or is_undoing() }
  claim before io.File.resize(_, _) { io.File.sync never called or is_undoing() }
  claim if succeeds {
    io.File.sync returned _ and io.Folder.remove(_, journal_name, true) returned _
  }

  // It's undone here only for a second name, and then it's never reported as done.
  claim before recover(_) { is_undoing() }
  claim if succeeds { not is_undoing() }

  // A commit that finds the list replaced doesn't leave its journal for the new one. If it's the
  // undoing that's stopped, the old list still needs that journal.
  claim if fails Refusal.replaced and recover never called {
    after save returned _ { io.Folder.remove(_, journal_name, true) returned _ }
  }

  // Each changed page is written in its place before the sync.
  claim before io.File.sync(_) {
    any Pager.seal returned changed {
      every number in changed { io.File.write_at(at: number * page_size) returned _ }
    }
  }

  // 1. Save the old pages in the journal.
  turn.check(:writing)
  changed = pager.seal()
  save(turn, pager, changed)

  // 2. Check again, since a large journal takes long enough for the list to be replaced or linked.
  turn.check(:writing) catch e {
    turn.folder.remove(journal_name)
    fail e
  }

  // 3. Write the new pages, and make them safe.
  turn.file.resize(pager.page_count() * page_size)
  for done, number in changed {
    invariant every earlier in changed[..done] {
      io.File.write_at(at: earlier * page_size) returned _
    }

    turn.file.write_at(number * page_size, pager.sealed_page(number))
  }

  turn.sync()

  // 4. If another folder has come to share the file, undo the writes at once, for both folders.
  turn.check(:committing) catch Refusal.second_name {
    recover(edit turn)
    fail Refusal.second_name
  }

  // 5. Commit, by removing the journal.
  turn.folder.remove(journal_name)
  turn.check(:reporting_commit)
}

// Step 4 has found a second name. What's written after that is under `roll_back`'s claims.
spec fn is_undoing() -> Bool { Turn.check(stage: :committing) failed Refusal.second_name }

spec fn may_edit() -> Bool {
  after save returned _ {
    is_ruled_out(:file_swapped)
      and is_ruled_out(:folder_swapped)
      and is_ruled_out(:copied_over)
      and is_ruled_out(:second_name)
  }
}

// Saves every page that the commit will overwrite or cut off.
fn save(turn: Turn, pager: Pager, changed: [Size]) {
  claim if succeeds {
    io.Folder.save_with(path: journal_name, durable: true) returned _
  }

  claim if succeeds {
    any pages_at_risk(_, asked) returned numbers {
      asked == changed and every number in numbers { entry_for(number: number) returned _ }
    }
  }

  var head = copy magic.bytes
  head.put_le32(u32(pager.saved_page_count))
  head.put_le32(u32(pager.page_count()))
  head.extend(pager.sealed_page(0)[usable_size..])

  numbers = pages_at_risk(pager, changed)
  turn.folder.save_with(journal_name, add => write_out(head, turn.file, numbers, add))
}

fn write_out(head: [u8], file: io.File, numbers: [Size], add: fn([u8]) fails io.Error) {
  claim if succeeds {
    every number in numbers { entry_for(number: number) returned _ }
  }

  add(head)
  var sum = crc.crc32(0, head)
  for number in numbers {
    entry = entry_for(file, number)
    add(entry)
    sum = crc.crc32(sum, entry)
  }

  add(sum.le_bytes())
}

fn pages_at_risk(pager: Pager, changed: [Size]) -> List<Size> {
  claim every number in 0..pager.saved_page_count {
    result.has(number) == (changed.has(number) or number >= pager.page_count())
  }

  var numbers = changed.filter(number => number < pager.saved_page_count)
  for number in pager.page_count()..pager.saved_page_count { numbers.push(number) }
  numbers
}

fn entry_for(file: io.File, number: Size) -> List<u8> {
  concat([u32(number).le_bytes(), read_page(file, number)])
}

// In an exclusive turn, any journal is from a commit that has stopped.
pub fn recover(edit turn: Turn) {
  if turn.folder.exists(journal_name) { roll_back(edit turn) }
}

// Undoes the commit that left this journal. If it's stopped, it can be run again.
fn roll_back(edit turn: Turn) {
  claim before io.Folder.remove(_, _, _) { io.File.sync returned _ }
  claim before io.File.write_at(_, _, _) { io.File.sync never called }
  claim before io.File.resize(_, _) { io.File.sync never called }

  claim never uses files except [
    files.read,
    io.File.write_at,
    io.File.resize,
    io.File.sync,
    io.Folder.sync,
    io.Folder.remove,
  ]

  // The file isn't touched until the journal is known to be whole, this file's and safe.
  claim before io.File.resize(_, _) { is_usable() }
  claim before io.File.write_at(_, _, _) { is_usable() }

  bytes = turn.folder.read(journal_name)
  if not is_whole(bytes) { fail Damaged { problem: "its journal fails its checksum" } }
  if not belongs_to(bytes, read_page(turn.file, 0)) {
    fail Damaged { problem: "its journal is from another graph file" }
  }

  // Whoever saved the journal may have been killed before its name was safe.
  turn.folder.sync()

  turn.check(:undoing)

  // After a failed sync, a block that was new can't be mended by writing it again, so cut off
  // every block that the commit or an earlier try at this could have added.
  kept_count = min(bytes.load_le32(old_count_at), bytes.load_le32(new_count_at))
  turn.file.resize(Int(kept_count) * page_size)
  for entry in bytes[head_size..bytes.size - 4].chunks(entry_size) {
    turn.file.write_at(Int(entry.load_le32(0)) * page_size, entry[4..])
  }

  turn.sync()
  turn.folder.remove(journal_name)
  turn.check(:reporting_undo)
}

spec fn is_usable() -> Bool {
  is_whole returned true and belongs_to returned true and io.Folder.sync(path: "") returned _
}

// A journal gets its name only once it's complete, so no crash leaves one that fails this.
fn is_whole(bytes: [u8]) -> Bool {
  end = bytes.size - 4
  if end < head_size + entry_size or (end - head_size) % entry_size != 0 { return false }
  sum = bytes.load_le32(end)
  if bytes.starts_with(first_format_magic) { return sum == crc.crc32c(0, bytes[..end]) }
  bytes.starts_with(magic) and sum == crc.crc32(0, bytes[..end])
}

// A stopped commit leaves the old header, the new one or a torn one. Any other means that someone
// has replaced the file, as from a backup, and the journal's pages would ruin it.
fn belongs_to(journal: [u8], header: [u8]) -> Bool {
  not is_intact(0, header)
    or header == journal[head_size + 4..head_size + entry_size]
    or header.load_le32(usable_size) == journal.load_le32(new_header_sum_at)
}
