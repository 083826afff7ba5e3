import system { FakeDisk }
import ./fixtures { commit_to_file, with_old_page }

with Fs, Disk, FileInfo, FileControl = FakeDisk.new()

// Each page after the header and the sum page starts with ten times its number.
fn sample() -> List<u8> {
  var pager = Pager.new()
  for _ in 0..5 {
    number = pager.add_page()
    pager.set32(number * page_size, u32(10 * number))
  }

  pager.into_bytes()
}

fn pager_on(bytes: [u8]) -> Pager {
  io.save("graph", bytes)
  Pager.open(io.open("graph"), cache_pages: 2)
}

fn read_every_page(bytes: [u8]) {
  var pager = pager_on(bytes)
  for number in 0..pager.page_count() { _ = pager.get32(number * page_size) }
}

test "a small cache drops unchanged pages, and keeps changed ones" {
  var pager = pager_on(sample())
  expect not pager.is_changed()
  pager.set32(2 * page_size, 77)
  for _ in 0..2 {
    for number in 3..7 { expect pager.get32(number * page_size) == u32(10 * number) }
  }

  expect pager.pages.count(page => not page.bytes.is_empty()) == 4  // One is the header.
  expect pager.get32(2 * page_size) == 77
  expect pager.seal() == [0, 1, 2]
}

test "a change to any byte is reported" (position: u16, flipped: u8) {
  var bytes = sample()
  bytes[Int(position) % bytes.size] ^= max(flipped, 1)
  expect read_every_page(bytes) fails Damaged { .. }
}

test "a page in the wrong place is reported" {
  var bytes = sample()
  bytes.copy_items(2 * page_size, 3 * page_size, page_size)
  expect read_every_page(bytes) fails Damaged { problem: "page 3 fails its checksum" }
}

// Commits a change to this page, and returns the file afterward.
fn change_page(before: [u8], number: Size) -> List<u8> {
  var pager = pager_on(before)
  pager.set32(number * page_size, 77)
  commit_to_file(pager)
  io.read("graph")
}

test "a page that's out of date is reported, at each level of checksums" {
  var pager = Pager.new()
  while pager.add_page() < 514 {}
  before = pager.into_bytes()
  after = change_page(before, 514)
  read_every_page(after)

  (stale, problem) = each(
    (0, "page 1 is from another commit than page 0"),
    (1, "page 1 is from another commit than page 0"),
    (513, "page 513 is from another commit than page 1"),
    (514, "page 514 is from another commit than page 513"),
  )
  mixed = with_old_page(before, after, stale)
  expect read_every_page(mixed) fails Damaged(damage) and damage.problem == problem
}

test "a header that's out of date is reported before anything is read from it" {
  mixed = with_old_page(sample(), change_page(sample(), 4), 0)
  expect pager_on(mixed) fails Damaged { .. }
}

test "a file of the wrong size is reported" {
  expect read_every_page(sample()[..each(0, 100, 5 * page_size)]) fails Damaged { .. }
  expect read_every_page(sample() + [0]) fails Damaged { .. }
}

test "an address outside the pages is reported" {
  var pager = pager_on(sample())
  expect pager.get32(7 * page_size) fails Damaged { .. }
  expect pager.get32(usable_size - 3) fails Damaged { .. }
}

test "each commit gives the header other bytes, even if it changes nothing else" {
  once = change_page(sample(), 4)
  twice = change_page(once, 4)
  expect twice[..page_size] != once[..page_size] and twice[page_size..] == once[page_size..]
}
