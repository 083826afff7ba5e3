// The on-disk lookup table, which finds a stored state by its contents.
//
// It's a hash table whose buckets are chains of slots. It grows by linear hashing, a bucket at a
// time, so that no edit has to rewrite all of it. The header links to directory pages, and those
// link to the pages of buckets.
part proofs/lookup

import xxh
import ./chains { Chains, cell_in, has_pages, is_distinct, is_table }
import ./heap { Heap }
import ./layout
import ./memory
import ./pager { Damaged, Pager, is_blank, page_size, usable_size }
import ./slots
import ./state { StateId, is_encoded }

pub const links_per_page = usable_size / 4

// At this load, the header has room for the directories of the largest file.
const states_per_bucket = 2

// The slots and the chains are as the proofs' picture has them.
pub spec fn has_sound_chains(pager: Pager) -> Bool {
  slots.are_sound(pager) and is_table(pager.cells(), pager.heap, pager.chains)
}

// And each state is in the chain where `find` looks for it.
pub spec fn is_sound(pager: Pager) -> Bool {
  has_sound_chains(pager) and every id: StateId { is_in_place(pager, id) }
}

spec fn is_in_place(pager: Pager, id: StateId) -> Bool {
  not pager.chains.has(id)
    or pager.chains.bucket_of(id) == home(pager.heap.contents[id], buckets(pager))
}

spec fn buckets(pager: Pager) -> Int { layout.total(pager.cells(), :bucket_count) }

spec fn home(encoded: [u8], bucket_count: Int) -> Int {
  opaque
  if encoded.size > page_size or not 0 < bucket_count <= 1 << 56 { return -1 }
  bucket_for(xxh.xxh64(encoded), bucket_count)
}

// No state has changed, and nor has the root.
pub spec fn keeps_states_and_root(before: Pager, after: Pager) -> Bool {
  after.heap.contents == before.heap.contents
    and after.heap.references == before.heap.references
    and layout.total(after.cells(), :root) == layout.total(before.cells(), :root)
}

spec fn keeps_cells(before: Pager, after: Pager) -> Bool {
  after.cells() == before.cells() and after.follows(before)
}

pub spec fn is_empty(pager: Pager) -> Bool {
  layout.total(pager.cells(), :root) == 0
    and every id: StateId { not pager.heap.is_live(id) and not pager.chains.has(id) }
}

pub fn create(edit pager: Pager, expected_states: Size = 0) {
  spec was_blank = (old pager).is_faithful and is_blank((old pager).cells())
  claim pager.follows(old pager)
  claim if succeeds and pager.is_faithful and was_blank { is_sound(pager) and is_empty(pager) }

  pager.heap = proof_only(Heap.empty())
  pager.chains = proof_only(Chains.empty())
  for _ in 0..max(expected_states.ceil_div(states_per_bucket), 1) {
    invariant if pager.is_faithful and was_blank { has_sound_chains(pager) and is_empty(pager) }

    _ = add_bucket(edit pager)
  }
}

// A bucket that hasn't been split yet also stands in for the one that will be split from it.
fn bucket_for(hash: u64, bucket_count: Size) -> Size {
  require bucket_count > 0
  claim result < bucket_count

  half = highest_bit(bucket_count)
  bucket = Int(hash % u64(2 * half))
  if bucket < bucket_count { bucket } else { bucket - half }
}

fn highest_bit(n: Size) -> Size {
  require n > 0
  claim result <= n < 2 * result

  1 << (u64(n).bit_width() - 1)
}

fn bucket_count(edit pager: Pager) -> Size {
  claim keeps_cells(old pager, pager)
  claim if succeeds and pager.is_faithful { result == buckets(pager) and result > 0 }

  count = layout.get(edit pager, :bucket_count)
  if count == 0 { fail layout.out_of_range(:bucket_count) }
  count
}

fn page_linked_at(edit pager: Pager, link: Size) -> Size {
  number = pager.get32(link)
  if number == 0 { fail Damaged { problem: "the lookup table lacks a page" } }
  Int(number) * page_size
}

// Returns the address of the link to the page of buckets with this index.
fn bucket_page_link(edit pager: Pager, index: Size) -> Size {
  claim keeps_cells(old pager, pager)
  claim if succeeds
      and pager.is_faithful
      and has_pages(pager.cells(), pager.heap, pager.chains.directories, pager.chains.pages) {
    index >= pager.chains.directories.size * links_per_page
      or result == 4 * cell_in(pager.chains.directories, index)
  }

  directory = page_linked_at(edit pager, layout.directory_link(index / links_per_page))
  directory + 4 * (index % links_per_page)
}

// Returns the address of the link to the bucket's first state.
fn bucket_link(edit pager: Pager, bucket: Size) -> Size {
  claim keeps_cells(old pager, pager)
  claim if succeeds and has_sound_chains(pager) and bucket < buckets(pager) {
    result == 4 * cell_in(pager.chains.pages, bucket)
  }

  link = bucket_page_link(edit pager, bucket / links_per_page)
  page_linked_at(edit pager, link) + 4 * (bucket % links_per_page)
}

fn chain_for(edit pager: Pager, encoded: [u8]) -> Size {
  spec bucket_number = home(encoded, buckets(old pager))
  claim keeps_cells(old pager, pager)
  claim if succeeds and has_sound_chains(pager) and is_encoded(encoded) {
    0 <= bucket_number < buckets(pager) and result == 4 * cell_in(pager.chains.pages, bucket_number)
  }

  bucket = bucket_for(xxh.xxh64(encoded), bucket_count(edit pager))
  bucket_link(edit pager, bucket)
}

// Returns the address of the link that leads to the state with these bytes.
fn link_to(edit pager: Pager, encoded: [u8]) -> Size? {
  spec bucket = home(encoded, buckets(old pager))
  claim keeps_cells(old pager, pager)
  claim if succeeds and is_sound(pager) and is_encoded(encoded) {
    match result {
      some(link) => link % 4 == 0
        and 0 <= bucket < buckets(pager)
        and pager.chains.is_link(link / 4, bucket, pager.chains.rank_before(link / 4, bucket))
        and lists(pager, memory.cell_at(pager.cells(), link / 4), encoded)
      none => every id: StateId { not lists(pager, id, encoded) }
    }
  }

  var link = chain_for(edit pager, encoded)
  for _ in 0..=layout.get(edit pager, :state_count) {
    spec rank = pager.chains.rank_before(link / 4, bucket)

    invariant if is_sound(pager) and is_encoded(encoded) {
      link % 4 == 0
        and 0 <= bucket < buckets(pager)
        and pager.chains.is_link(link / 4, bucket, rank)
        and every other: StateId {
          not lists(pager, other, encoded) or pager.chains.rank(other) < rank
        }
    }

    proof if is_sound(pager) and is_encoded(encoded) {
      chains.following(pager.cells(), pager.heap, pager.chains, link / 4, bucket, rank)
    }

    id = pager.get32(link)
    if id == 0 { return none }
    if slots.holds(edit pager, id, encoded) { return link }
    link = slots.link(id)
  }

  fail endless_chain()
}

fn endless_chain() -> Damaged {
  Damaged { problem: "a chain in the lookup table has no end" }
}

// The table has this state, and these are its bytes.
pub spec fn lists(pager: Pager, id: StateId, encoded: [u8]) -> Bool {
  pager.chains.has(id) and pager.heap.is_live(id) and pager.heap.contents[id] == encoded
}

pub fn find(edit pager: Pager, encoded: [u8]) -> StateId? {
  claim keeps_cells(old pager, pager)

  // It finds a state only if that has exactly these bytes, and never misses one that does.
  claim if succeeds and is_sound(pager) and is_encoded(encoded) {
    match result {
      some(id) => lists(pager, id, encoded)
      none => every id: StateId { not lists(pager, id, encoded) }
    }
  }

  link = try link_to(edit pager, encoded)
  pager.get32(link)
}

// Adds the state in this slot, which `find` has just failed to find.
pub fn insert(edit pager: Pager, id: StateId, encoded: [u8]) {
  spec was = (old pager).chains
  spec is_valid = is_sound(old pager)
    and is_encoded(encoded)
    and (old pager).heap.is_live(id)
    and (old pager).heap.contents[id] == encoded
    and not was.has(id)
  claim pager.follows(old pager)
  claim if succeeds and pager.is_faithful and is_valid {
    is_sound(pager)
      and keeps_states_and_root(old pager, pager)
      and every other: StateId { pager.chains.has(other) == (was.has(other) or other == id) }
  }

  push(edit pager, id, encoded)
  if layout.get(edit pager, :state_count) > states_per_bucket * bucket_count(edit pager) {
    split(edit pager)
  }
}

pub fn remove(edit pager: Pager, id: StateId, encoded: [u8]) {
  spec is_valid = is_sound(old pager) and is_encoded(encoded)
  claim pager.follows(old pager)
  claim if succeeds and pager.is_faithful and is_valid {
    is_sound(pager)
      and keeps_states_and_root(old pager, pager)
      and pager.chains == (old pager).chains.without(id)
  }

  if link_to(edit pager, encoded) is not some(link) or pager.get32(link) != id { fail missing(id) }
  pager.set32(link, pager.get32(slots.link(id)))
  proof if pager.is_faithful and is_valid {
    bucket = home(encoded, buckets(old pager))
    rank = pager.chains.rank_before(link / 4, bucket)
    chains.unlinking(
      (old pager).cells(),
      pager.heap,
      pager.chains,
      pager.cells(),
      link / 4,
      bucket,
      rank,
    )
    heap.slots_stay((old pager).cells(), pager.heap, pager.cells(), pager.heap)
  }

  pager.chains = proof_only(pager.chains.without(id))
}

pub fn missing(id: StateId) -> Damaged { Damaged { problem: "the lookup table lacks state {id}" } }

fn push(edit pager: Pager, id: StateId, encoded: [u8]) {
  spec bucket = home(encoded, buckets(old pager))
  spec is_valid = has_sound_chains(old pager)
    and is_encoded(encoded)
    and (old pager).heap.is_live(id)
    and not (old pager).chains.has(id)
  claim pager.follows(old pager)
  claim if succeeds and pager.is_faithful and is_valid {
    has_sound_chains(pager)
      and keeps_states_and_root(old pager, pager)
      and buckets(pager) == buckets(old pager)
      and pager.chains == (old pager).chains.with_first(id, bucket)
  }

  chain = chain_for(edit pager, encoded)
  pager.set32(slots.link(id), pager.get32(chain))
  pager.set32(chain, id)
  proof if pager.is_faithful and is_valid {
    chains.pushing((old pager).cells(), pager.heap, pager.chains, pager.cells(), id, bucket)
    heap.slots_stay((old pager).cells(), pager.heap, pager.cells(), pager.heap)
  }

  pager.chains = proof_only(pager.chains.with_first(id, bucket))
}

// Returns the new bucket's number. It's empty, so some states may then be in the wrong chain.
fn add_bucket(edit pager: Pager) -> Size {
  claim pager.follows(old pager)
  claim if succeeds and pager.is_faithful and has_sound_chains(old pager) {
    has_sound_chains(pager)
      and keeps_entries(old pager, pager)
      and result == buckets(old pager)
      and buckets(pager) == result + 1
  }

  bucket = layout.get(edit pager, :bucket_count)
  if bucket % links_per_page == 0 {
    index = bucket / links_per_page
    if index % links_per_page == 0 { add_directory(edit pager, index / links_per_page) }
    add_bucket_page(edit pager, index)
  }

  spec before = pager
  layout.set(edit pager, :bucket_count, bucket + 1)
  proof if pager.is_faithful and has_sound_chains(old pager) {
    chains.counting(before.cells(), pager.heap, pager.chains, pager.cells())
    heap.slots_stay(before.cells(), pager.heap, pager.cells(), pager.heap)
  }

  bucket
}

// As `has_sound_chains`, but the table may have more pages than its buckets need.
spec fn is_growing(pager: Pager) -> Bool {
  slots.are_sound(pager) and chains.is_growing(pager.cells(), pager.heap, pager.chains)
}

spec fn keeps_entries(before: Pager, after: Pager) -> Bool {
  keeps_states_and_root(before, after) and after.chains.entries == before.chains.entries
}

fn add_directory(edit pager: Pager, index: Size) {
  spec was = (old pager).chains
  spec is_valid = is_growing(old pager) and index == was.directories.size
  claim pager.follows(old pager)
  claim if succeeds and pager.is_faithful and is_valid {
    is_growing(pager)
      and keeps_entries(old pager, pager)
      and buckets(pager) == buckets(old pager)
      and pager.chains.directories.size == index + 1
      and pager.chains.pages == was.pages
  }

  page = pager.add_page()
  pager.set32(layout.directory_link(index), u32(page))
  pager.heap = proof_only(chains.with_directory(pager.heap, page, index))
  pager.chains = proof_only(Chains { ..was, directories: was.directories + [page] })
  proof if pager.is_faithful and is_valid {
    chains.adding_directory((old pager).cells(), (old pager).heap, was, pager.cells(), page)
    heap.slots_stay((old pager).cells(), (old pager).heap, pager.cells(), pager.heap)
  }
}

fn add_bucket_page(edit pager: Pager, index: Size) {
  spec was = (old pager).chains
  spec is_valid = is_growing(old pager)
    and index == was.pages.size
    and index < was.directories.size * links_per_page
  claim pager.follows(old pager)
  claim if succeeds and pager.is_faithful and is_valid {
    is_growing(pager)
      and keeps_entries(old pager, pager)
      and buckets(pager) == buckets(old pager)
      and pager.chains.pages.size == index + 1
      and pager.chains.directories == was.directories
  }

  link = bucket_page_link(edit pager, index)
  page = pager.add_page()
  pager.set32(link, u32(page))
  pager.heap = proof_only(chains.with_buckets(pager.heap, page, index))
  pager.chains = proof_only(Chains { ..was, pages: was.pages + [page] })
  proof if pager.is_faithful and is_valid {
    chains.adding_buckets((old pager).cells(), (old pager).heap, was, pager.cells(), page)
    heap.slots_stay((old pager).cells(), (old pager).heap, pager.cells(), pager.heap)
  }
}

// Adds a bucket, and deals out again the states of the one that stood in for it.
fn split(edit pager: Pager) {
  spec was = (old pager).chains
  claim pager.follows(old pager)
  claim if succeeds and pager.is_faithful and is_sound(old pager) {
    is_sound(pager)
      and keeps_states_and_root(old pager, pager)
      and every id: StateId { pager.chains.has(id) == was.has(id) }
  }

  added = add_bucket(edit pager)
  stand_in = added - highest_bit(added)
  ids = take_chain(edit pager, stand_in)
  prove if pager.is_faithful and is_sound(old pager) {
    every id: StateId { is_in_place(pager, id) }
  } by {
    prove every id: StateId { is_in_place(pager, id) } by {
      only_the_stand_in_moves(pager.heap.contents[id], added)
    }
  }

  spec emptied = pager
  for at, id in ids {
    invariant pager.follows(emptied)
    invariant if pager.is_faithful and is_sound(old pager) {
      is_sound(pager) and keeps_states_and_root(old pager, pager) and every other: StateId {
        pager.chains.has(other) == (was.has(other) and not ids[at..].has(other))
      }
    }

    prove ids[at..] == [id] + ids[at + 1..]
    put_back(edit pager, id)
  }
}

fn put_back(edit pager: Pager, id: StateId) {
  spec was = (old pager).chains
  spec is_valid = is_sound(old pager) and (old pager).heap.is_live(id) and not was.has(id)
  claim pager.follows(old pager)
  claim if succeeds and pager.is_faithful and is_valid {
    is_sound(pager)
      and keeps_states_and_root(old pager, pager)
      and every other: StateId { pager.chains.has(other) == (was.has(other) or other == id) }
  }

  encoded = slots.load_encoded(edit pager, id)
  push(edit pager, id, encoded)
}

// Empties a bucket, and returns the states that it had.
fn take_chain(edit pager: Pager, bucket: Size) -> List<StateId> {
  spec was = (old pager).chains
  spec is_valid = has_sound_chains(old pager) and bucket < buckets(old pager)
  claim pager.follows(old pager)
  claim if succeeds and pager.is_faithful and is_valid {
    has_sound_chains(pager)
      and keeps_states_and_root(old pager, pager)
      and buckets(pager) == buckets(old pager)
      and pager.chains == was.without_bucket(bucket)
      and was.is_chain(result, bucket)
      and (every id in result { pager.heap.is_live(id) })
  }

  ids = states_in(edit pager, bucket)
  chain = bucket_link(edit pager, bucket)
  pager.set32(chain, 0)
  pager.chains = proof_only(was.without_bucket(bucket))
  proof if pager.is_faithful and is_valid {
    chains.emptying((old pager).cells(), pager.heap, was, pager.cells(), bucket)
    heap.slots_stay((old pager).cells(), pager.heap, pager.cells(), pager.heap)
  }

  ids
}

fn states_in(edit pager: Pager, bucket: Size) -> List<StateId> {
  claim keeps_cells(old pager, pager)
  claim if succeeds and has_sound_chains(pager) and bucket < buckets(pager) {
    pager.chains.is_chain(result, bucket)
  }

  var ids = List<StateId>(), link = bucket_link(edit pager, bucket)
  spec var rank: Int = pager.chains.pushed.size
  for _ in 0..=layout.get(edit pager, :state_count) {
    invariant if has_sound_chains(pager) and bucket < buckets(pager) {
      link % 4 == 0
        and pager.chains.is_link(link / 4, bucket, rank)
        and is_distinct(ids)
        and every other: StateId {
          ids.has(other)
            == (pager.chains.bucket_of(other) == bucket and pager.chains.rank(other) >= rank)
        }
    }

    id = pager.get32(link)
    if id == 0 { return ids }
    ids.push(id)
    link = slots.link(id)
    spec rank = pager.chains.rank(id)
  }

  fail endless_chain()
}

pub fn count_entries(edit pager: Pager) -> Int {
  var count = 0
  for bucket in 0..bucket_count(edit pager) { count += states_in(edit pager, bucket).size }
  count
}

// Returns where each of the table's own pages starts.
pub fn page_addresses(edit pager: Pager) -> List<Size> {
  var addresses = List<Size>()
  for index in 0..bucket_count(edit pager).ceil_div(links_per_page) {
    link = bucket_page_link(edit pager, index)
    if index % links_per_page == 0 { addresses.push(link) }
    addresses.push(page_linked_at(edit pager, link))
  }

  addresses
}
