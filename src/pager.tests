import system { FakeDisk }

with Fs, Disk, FileInfo, FileControl = FakeDisk.new()

// Each page after the header starts with ten times its number.
fn sample() -> List<u8> {
  var pager = Pager.new()
  for _ in 0..5 {
    number = pager.add_page()
    pager.set32(number * page_size, u32(10 * number))
  }

  pager.into_bytes()
}

fn pager_on(bytes: [u8]) -> Pager {
  io.save("graph", bytes)
  Pager.open(io.open("graph"), cache_pages: 2)
}

fn read_every_page(bytes: [u8]) {
  var pager = pager_on(bytes)
  for number in 0..pager.page_count() { _ = pager.get32(number * page_size) }
}

test "a small cache drops unchanged pages, and keeps changed ones" {
  var pager = pager_on(sample())
  expect not pager.is_changed()
  pager.set32(page_size, 77)
  for _ in 0..2 {
    for number in 2..6 { expect pager.get32(number * page_size) == u32(10 * number) }
  }

  expect pager.pages.count(page => not page.bytes.is_empty()) == 3
  expect pager.get32(page_size) == 77
  expect pager.seal() == [0, 1]
}

test "a change to any byte is reported" (position: u16, flipped: u8) {
  var bytes = sample()
  bytes[Int(position) % bytes.size] ^= max(flipped, 1)
  expect read_every_page(bytes) fails Damaged { .. }
}

test "a page in the wrong place is reported" {
  var bytes = sample()
  bytes.copy_items(page_size, 2 * page_size, page_size)
  expect read_every_page(bytes) fails Damaged { problem: "page 2 fails its checksum" }
}

test "a file of the wrong size is reported" {
  expect read_every_page(sample()[..each(0, 100, 5 * page_size)]) fails Damaged { .. }
  expect read_every_page(sample() + [0]) fails Damaged { .. }
}

test "an address outside the pages is reported" {
  var pager = pager_on(sample())
  expect pager.get32(6 * page_size) fails Damaged { .. }
  expect pager.get32(usable_size - 3) fails Damaged { .. }
}
