import system { FakeDisk }
import ./state { State }
import ./sums

with Fs, Disk, FileInfo, FileControl = FakeDisk.new()

fn new_table() -> Pager {
  var pager = Pager.new()
  create(edit pager)
  pager
}

fn key(n: Size) -> List<u8> {
  var made = State.new()
  made.link('a', u32(n))
  made.encode()
}

fn store(edit pager: Pager, n: Size) -> StateId {
  id = slots.allocate(edit pager, key(n))
  insert(edit pager, id, key(n))
  id
}

type Key = Int where 0 <= it < 24

test "the table agrees with a Map" (toggled: List<Key>) {
  var pager = new_table(), model = Map<Int, StateId>()
  for n in toggled {
    if model.swap_remove(n) is some(id) {
      remove(edit pager, id, key(n))
      slots.free(edit pager, id, 1)
    } else {
      model[n] = store(edit pager, n)
    }

    for other in 0..24 { expect find(edit pager, key(other)) == model.get(other) }
  }
}

test "the table grows over several pages, and its chains stay short" {
  var pager = new_table()
  ids = List.filled_by(5000, n => store(edit pager, n))
  for n, id in ids { expect find(edit pager, key(n)) == id }
  expect bucket_count(edit pager) == 2500
  for bucket in 0..2500 { expect states_in(edit pager, bucket).size < 16 }
}

test "the table grows into a second directory page" {
  var pager = new_table()
  last = links_per_page * links_per_page
  for index in 1..=links_per_page {
    layout.set(edit pager, :bucket_count, index * links_per_page)
    _ = add_bucket(edit pager)
  }

  expect pager.page_count() == 1 + 3 + 2 + links_per_page + 1  // Three are sum pages.
  expect bucket_link(edit pager, last) == (pager.page_count() - 1) * page_size
}

test "the header has room for the directories of the largest file" {
  most_buckets = pager.max_pages * page_size / slots.size_for(0) / states_per_bucket
  expect layout.directory_link(most_buckets / links_per_page / links_per_page) + 4
    <= sums.header_sums_at
}

test "a chain that loops is reported" {
  var pager = new_table()
  id = store(edit pager, 1)
  pager.set32(slots.link(id), id)
  expect find(edit pager, key(2)) fails Damaged { .. }
}
