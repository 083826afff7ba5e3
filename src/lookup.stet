// The on-disk lookup table, which finds a stored state by its contents.
//
// It's a hash table whose buckets are chains of slots. It grows by linear hashing, a bucket at a
// time, so that no edit has to rewrite all of it. The header links to directory pages, and those
// link to the pages of buckets.
import xxh
import ./layout
import ./pager { Damaged, Pager, page_size, usable_size }
import ./slots
import ./state { StateId }

const links_per_page = usable_size / 4

// At this load, the header has room for the directories of the largest file.
const states_per_bucket = 2

pub fn create(edit pager: Pager, expected_states: Size = 0) {
  for _ in 0..max(expected_states.ceil_div(states_per_bucket), 1) { _ = add_bucket(edit pager) }
}

// A bucket that hasn't been split yet also stands in for the one that will be split from it.
fn bucket_for(hash: u64, bucket_count: Size) -> Size {
  require bucket_count > 0
  claim result < bucket_count

  half = highest_bit(bucket_count)
  bucket = Int(hash % u64(2 * half))
  if bucket < bucket_count { bucket } else { bucket - half }
}

fn highest_bit(n: Size) -> Size {
  require n > 0
  claim result <= n < 2 * result

  1 << (u64(n).bit_width() - 1)
}

fn bucket_count(edit pager: Pager) -> Size {
  count = layout.get(edit pager, :bucket_count)
  if count == 0 { fail layout.out_of_range(:bucket_count) }
  count
}

fn page_linked_at(edit pager: Pager, link: Size) -> Size {
  number = pager.get32(link)
  if number == 0 { fail Damaged { problem: "the lookup table lacks a page" } }
  Int(number) * page_size
}

// Returns the address of the link to the page of buckets with this index.
fn bucket_page_link(edit pager: Pager, index: Size) -> Size {
  directory = page_linked_at(edit pager, layout.directory_link(index / links_per_page))
  directory + 4 * (index % links_per_page)
}

// Returns the address of the link to the bucket's first state.
fn bucket_link(edit pager: Pager, bucket: Size) -> Size {
  link = bucket_page_link(edit pager, bucket / links_per_page)
  page_linked_at(edit pager, link) + 4 * (bucket % links_per_page)
}

fn chain_for(edit pager: Pager, encoded: [u8]) -> Size {
  bucket = bucket_for(xxh.xxh64(encoded), bucket_count(edit pager))
  bucket_link(edit pager, bucket)
}

// Returns the address of the link that leads to the state with these bytes.
fn link_to(edit pager: Pager, encoded: [u8]) -> Size? {
  var link = chain_for(edit pager, encoded)
  for _ in 0..=layout.get(edit pager, :state_count) {
    id = pager.get32(link)
    if id == 0 { return none }
    if slots.holds(edit pager, id, encoded) { return link }
    link = slots.link(id)
  }

  fail endless_chain()
}

fn endless_chain() -> Damaged {
  Damaged { problem: "a chain in the lookup table has no end" }
}

pub fn find(edit pager: Pager, encoded: [u8]) -> StateId? {
  link = try link_to(edit pager, encoded)
  pager.get32(link)
}

// Adds the state in this slot, which `find` has just failed to find.
pub fn insert(edit pager: Pager, id: StateId, encoded: [u8]) {
  push(edit pager, id, encoded)
  if layout.get(edit pager, :state_count) > states_per_bucket * bucket_count(edit pager) {
    split(edit pager)
  }
}

pub fn remove(edit pager: Pager, id: StateId, encoded: [u8]) {
  if link_to(edit pager, encoded) is not some(link) or pager.get32(link) != id { fail missing(id) }
  pager.set32(link, pager.get32(slots.link(id)))
}

pub fn missing(id: StateId) -> Damaged { Damaged { problem: "the lookup table lacks state {id}" } }

fn push(edit pager: Pager, id: StateId, encoded: [u8]) {
  chain = chain_for(edit pager, encoded)
  pager.set32(slots.link(id), pager.get32(chain))
  pager.set32(chain, id)
}

// Returns the new bucket's number.
fn add_bucket(edit pager: Pager) -> Size {
  bucket = layout.get(edit pager, :bucket_count)
  if bucket % links_per_page == 0 {
    index = bucket / links_per_page
    if index % links_per_page == 0 {
      directory = pager.add_page()
      pager.set32(layout.directory_link(index / links_per_page), u32(directory))
    }

    link = bucket_page_link(edit pager, index)
    page = pager.add_page()
    pager.set32(link, u32(page))
  }

  layout.set(edit pager, :bucket_count, bucket + 1)
  bucket
}

// Adds a bucket, and deals out again the states of the one that stood in for it.
fn split(edit pager: Pager) {
  added = add_bucket(edit pager)
  stand_in = added - highest_bit(added)
  ids = states_in(edit pager, stand_in)
  chain = bucket_link(edit pager, stand_in)
  pager.set32(chain, 0)
  for id in ids {
    encoded = slots.load(edit pager, id).encode()
    push(edit pager, id, encoded)
  }
}

fn states_in(edit pager: Pager, bucket: Size) -> List<StateId> {
  var ids = List<StateId>(), link = bucket_link(edit pager, bucket)
  for _ in 0..=layout.get(edit pager, :state_count) {
    id = pager.get32(link)
    if id == 0 { return ids }
    ids.push(id)
    link = slots.link(id)
  }

  fail endless_chain()
}

pub fn count_entries(edit pager: Pager) -> Int {
  var count = 0
  for bucket in 0..bucket_count(edit pager) { count += states_in(edit pager, bucket).size }
  count
}

// Returns where each of the table's own pages starts.
pub fn page_addresses(edit pager: Pager) -> List<Size> {
  var addresses = List<Size>()
  for index in 0..bucket_count(edit pager).ceil_div(links_per_page) {
    link = bucket_page_link(edit pager, index)
    if index % links_per_page == 0 { addresses.push(link) }
    addresses.push(page_linked_at(edit pager, link))
  }

  addresses
}
