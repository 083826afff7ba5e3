import system { FakeDisk }
import ./fixtures { commit_to_file }

with Fs, Disk, FileInfo, FileControl = FakeDisk.new()

fn pages_filled_with(value: u8, count: Size) -> List<u8> {
  var pager = Pager.new()
  for _ in 0..count {
    pager.write(pager.add_page() * page_size, [value; usable_size])
  }

  pager.into_bytes()
}

// Changes one of three pages, and adds a fourth.
fn change_file() {
  var pager = Pager.open(io.open("graph"))
  pager.write(3 * page_size, [2; usable_size])
  pager.write(pager.add_page() * page_size, [2; usable_size])
  commit_to_file(pager)
}

fn recover_file() {
  var turn = Turn.wait(".", shared: false)
  recover(edit turn)
}

// Leaves out the header and the sum page.
fn first_bytes() -> List<u8> {
  var pager = Pager.open(io.open("graph"))
  List.filled_by(pager.page_count() - 2, i => pager.view((i + 2) * page_size, 1, page => page[0]))
}

// Leaves the file changed and its journal still there.
fn fail_to_commit(value: u8 = 1) {
  io.save("graph", pages_filled_with(value, 3))
  Disk.syncs_before_failure = 2  // These are for the journal's bytes and its name.
  expect change_file() fails io.Error { path: "graph", .. }
  Disk.syncs_before_failure = none
  expect io.exists("journal") and first_bytes() == [value, 2, value, 2]
}

test "a commit survives a power cut" {
  io.save("graph", pages_filled_with(1, 3))
  change_file()
  Disk.restart(each(0..4))
  expect not io.exists("journal") and first_bytes() == [1, 2, 1, 2]
}

test "a power cut at any point leaves the old pages or the new ones" {
  io.save("graph", pages_filled_with(1, 3))
  Disk.garbles_torn_writes = true
  Disk.power_loss_after = each(0..17)
  var is_done = true
  change_file() catch _ { is_done = false }
  Disk.restart(each(0..10))
  recover_file()
  expect first_bytes() == [1, 2, 1, 2] or (not is_done and first_bytes() == [1, 1, 1])
}

test "a commit that failed is undone to the byte" {
  fail_to_commit()
  recover_file()
  expect io.read("graph") == pages_filled_with(1, 3) and not io.exists("journal")
}

test "a damaged journal isn't used" {
  fail_to_commit()
  var bytes = io.read("journal")
  bytes[each(0, old_count_at, 5000, bytes.size - 1)] ^= 1
  io.save("journal", bytes)
  expect recover_file() fails Damaged { problem: "its journal fails its checksum" }
}

test "a journal that's cut short isn't used" {
  fail_to_commit()
  io.save("journal", io.read("journal")[..each(0, head_size, 5000, head_size + entry_size + 4)])
  expect recover_file() fails Damaged { problem: "its journal fails its checksum" }
}

// Returns the journal with this entry's page taken from another file.
fn with_other_page(journal: [u8], entry: Size, other: [u8]) -> List<u8> {
  at = head_size + entry * entry_size
  start = Int(journal.load_le32(at)) * page_size
  concat([journal[..at + 4], other[start..start + page_size], journal[at + entry_size..]])
}

test "a journal with a whole page from another commit isn't used" {
  fail_to_commit()
  io.save("journal", with_other_page(io.read("journal"), 2, pages_filled_with(9, 3)))
  expect recover_file() fails Damaged { problem: "its journal fails its checksum" }
}

// A place in the journal: where an entry or a disk block starts, or any other byte.
type Cut = entry(u8) | block(u8) | byte(u16)

fn Cut.position(self, size: Size) -> Int {
  match self {
    :entry(n) => head_size + Int(n) % (size / entry_size + 1) * entry_size
    :block(n) => Int(n) % (size / page_size + 1) * page_size
    :byte(n) => Int(n) % (size + 1)
  }
}

test "a mix of two commits' journals is refused, and the file is left alone" (a: Cut, b: Cut) {
  fail_to_commit(value: 9)
  other = io.read("journal")
  fail_to_commit()
  (own, before) = (io.read("journal"), io.read("graph"))

  cuts = [a, b].map(cut => cut.position(own.size)).sorted()
  mixed = concat([own[..cuts[0]], other[cuts[0]..cuts[1]], own[cuts[1]..]])
  if mixed == own or mixed == other { return }
  io.save("journal", mixed)
  expect recover_file() fails Damaged { problem: "its journal fails its checksum" }
  expect io.read("graph") == before
}

test "a journal isn't used on a file that has been replaced" {
  fail_to_commit()
  other = pages_filled_with(9, each(3, 4, 5))  // The commit went from three pages to four.
  io.save("graph", other)
  expect recover_file() fails Damaged { problem: "its journal is from another graph file" }
  expect io.read("graph") == other
}

// Leaves a file of 300 pages rewritten with this many, and its journal still there.
fn fail_to_rewrite(page_count: Size) {
  io.save("graph", pages_filled_with(1, 300))
  var pager = Pager.open(io.open("graph"))
  pager.clear()
  for _ in 0..page_count { pager.write(pager.add_page() * page_size, [2; usable_size]) }
  Disk.syncs_before_failure = 2  // These are for the journal's bytes and its name.
  expect commit_to_file(pager) fails io.Error { path: "graph", .. }
  Disk.syncs_before_failure = none
}

test "a large commit that failed is undone to the byte, whether it shrank the file or grew it" {
  fail_to_rewrite(each(100, 600))
  recover_file()
  expect io.read("graph") == pages_filled_with(1, 300)
}

test "a recovery whose own sync fails can be run again" {
  fail_to_rewrite(each(100, 600))
  Disk.syncs_before_failure = 1  // This is for the journal's name.
  expect recover_file() fails io.Error { path: "graph", .. }
  Disk.syncs_before_failure = none
  recover_file()
  Disk.restart(each(0..3))
  expect io.read("graph") == pages_filled_with(1, 300) and not io.exists("journal")
}
