// What proofs know about the lookup table: where its pages are, and which states are in each
// bucket's chain. None of it exists in a run. `is_table` ties it to the file's cells.
import ./heap { Heap, id_count, is_heap, keeps_slots, keeps_table, live_slots_have_links }
import ./layout
import ./lookup { links_per_page }
import ./memory { cell_at }
import ./pager { cells_per_page }
import ./state { StateId }

// A chain has its newest state first, so it's in order of falling rank.
pub spec type Entry = unlisted | listed(bucket: Int, rank: Int)

// `entries` is by id. `pushed` has the state that each rank was given to.
pub spec data Chains {
  directories: List<Int>,
  pages: List<Int>,
  entries: List<Entry>,
  pushed: List<StateId>,
} where entries.size == id_count

pub spec fn Chains.empty() -> Chains {
  claim result.directories.is_empty() and result.pages.is_empty()
  claim every id: StateId { not result.has(id) }

  Chains {
    directories: [],
    pages: [],
    entries: range_list(0, id_count).map(_ => Entry.unlisted),
    pushed: [],
  }
}

pub spec fn Chains.has(self, id: StateId) -> Bool { @entries[id] is :listed(_, _) }

// This is -1 for a state that's in no chain.
pub spec fn Chains.bucket_of(self, id: StateId) -> Int {
  if @entries[id] is :listed(bucket, _) { bucket } else { -1 }
}

pub spec fn Chains.rank(self, id: StateId) -> Int {
  if @entries[id] is :listed(_, rank) { rank } else { -1 }
}

// Returns the cell of the link with this index, in an array that fills these pages.
pub spec fn cell_in(pages: [Int], index: Int) -> Int {
  opaque
  (pages.get(index / links_per_page) else 0) * cells_per_page + index % links_per_page
}

// The header leads to the directories, and those to the pages of buckets.
pub spec fn has_pages(cells: [u32], heap: Heap, directories: [Int], pages: [Int]) -> Bool {
  directories.size <= layout.max_directories
    and pages.size <= directories.size * links_per_page
    and (every index, directory in directories {
      cell_at(cells, layout.directories_at / 4 + index) == directory
    })
    and (every index in 0..directories.size * links_per_page {
      heap.role(cell_in(directories, index)) == :page_link(index)
    })
    and (every index, page in pages { cell_at(cells, cell_in(directories, index)) == page })
    and every bucket in 0..pages.size * links_per_page {
      heap.role(cell_in(pages, bucket)) == :bucket(bucket)
    }
}

// `next` is the bucket's state with the highest rank below this one, or 0 if there's none.
pub spec fn Chains.leads_to(self, bucket: Int, rank: Int, next: StateId) -> Bool {
  (next == 0 or (@bucket_of(next) == bucket and @rank(next) < rank)) and every id: StateId {
    if @bucket_of(id) == bucket and @rank(id) < rank { next != 0 and @rank(id) <= @rank(next) }
  }
}

// This cell is the link that comes before all the bucket's states below this rank.
pub spec fn Chains.is_link(self, cell: Int, bucket: Int, rank: Int) -> Bool {
  (cell == cell_in(@pages, bucket) and rank == @pushed.size)
    or (0 < cell <= id_count and @entries[cell - 1] == :listed(bucket, rank))
}

// Returns the rank that `is_link` has for this cell.
pub spec fn Chains.rank_before(self, cell: Int, bucket: Int) -> Int {
  if cell != cell_in(@pages, bucket) and 0 < cell <= id_count {
    @rank(u32(cell - 1))
  } else {
    @pushed.size
  }
}

// Each chain in the file has exactly the states that `chains` gives it, and they're live.
pub spec fn has_chains(cells: [u32], heap: Heap, chains: Chains, bucket_count: Int) -> Bool {
  (every bucket in 0..chains.pages.size * links_per_page {
    chains.leads_to(bucket, chains.pushed.size, cell_at(cells, cell_in(chains.pages, bucket)))
  })
    and every id: StateId {
      if chains.entries[id] is :listed(bucket, rank) {
        0 <= bucket < bucket_count
          and heap.is_live(id)
          and chains.pushed.get(rank) == id
          and chains.leads_to(bucket, rank, cell_at(cells, id + 1))
      }
    }
}

pub spec fn is_table(cells: [u32], heap: Heap, chains: Chains) -> Bool {
  opaque
  bucket_count = layout.total(cells, :bucket_count)
  chains.pages.size == (bucket_count + links_per_page - 1) / links_per_page
    and chains.directories.size == (chains.pages.size + links_per_page - 1) / links_per_page
    and is_growing(cells, heap, chains)
}

// This leaves out that the table has just the pages that its buckets need.
pub spec fn is_growing(cells: [u32], heap: Heap, chains: Chains) -> Bool {
  bucket_count = layout.total(cells, :bucket_count)
  bucket_count <= chains.pages.size * links_per_page
    and has_pages(cells, heap, chains.directories, chains.pages)
    and has_chains(cells, heap, chains, bucket_count)
}

// These are all the bucket's states, each once.
pub spec fn Chains.is_chain(self, ids: [StateId], bucket: Int) -> Bool {
  is_distinct(ids) and every id: StateId { ids.has(id) == (@bucket_of(id) == bucket) }
}

pub spec fn is_distinct(ids: [StateId]) -> Bool {
  every j in 0..ids.size {
    every i in 0..j { ids[i] != ids[j] }
  }
}

pub spec fn with_directory(heap: Heap, page: Int, index: Int) -> Heap {
  start = page * cells_per_page
  heap.with_roles(
    start,
    start + links_per_page,
    cell => :page_link(index * links_per_page + cell - start),
  )
}

pub spec fn with_buckets(heap: Heap, page: Int, index: Int) -> Heap {
  start = page * cells_per_page
  heap.with_roles(
    start,
    start + links_per_page,
    cell => :bucket(index * links_per_page + cell - start),
  )
}

pub spec fn Chains.with_first(self, id: StateId, bucket: Int) -> Chains {
  Chains {
    ..self,
    entries: @entries.with_item_at(id, :listed(bucket, @pushed.size)),
    pushed: @pushed + [id],
  }
}

pub spec fn Chains.without(self, id: StateId) -> Chains {
  Chains { ..self, entries: @entries.with_item_at(id, :unlisted) }
}

pub spec fn Chains.without_bucket(self, bucket: Int) -> Chains {
  Chains {
    ..self,
    entries: @entries.map(entry => if entry is :listed(b, _) and b == bucket {
      Entry.unlisted
    } else {
      entry
    }),
  }
}

pub proof fn following(
  cells: [u32],
  heap: Heap,
  chains: Chains,
  cell: Int,
  bucket: Int,
  rank: Int,
) {
  require is_table(cells, heap, chains), 0 <= bucket < layout.total(cells, :bucket_count)
  require chains.is_link(cell, bucket, rank)

  spec next = cell_at(cells, cell)
  claim chains.leads_to(bucket, rank, next)
  claim next == 0 or heap.is_live(next)
  claim every id: StateId {
    if chains.bucket_of(id) == bucket and chains.rank(id) == chains.rank(next) { id == next }
  }
}

pub proof fn pushing(
  before: [u32],
  heap: Heap,
  was: Chains,
  after: [u32],
  id: StateId,
  bucket: Int,
) {
  spec head = cell_in(was.pages, bucket)

  require is_heap(before, heap),
    is_table(before, heap, was),
    0 <= bucket < layout.total(before, :bucket_count)
  require heap.is_live(id), not was.has(id), id + 1 < before.size, 0 <= head < before.size
  require after == before.with_item_at(id + 1, before[head]).with_item_at(head, id)

  claim is_table(after, heap, was.with_first(id, bucket)) and keeps_slots(before, heap, after, heap)
  claim same_header(before, after)

  live_slots_have_links(before, heap)
  prove heap.role(head) == :bucket(bucket)
  prove has_pages(after, heap, was.directories, was.pages)
  prove has_chains(after, heap, was.with_first(id, bucket), layout.total(before, :bucket_count))
}

pub proof fn unlinking(
  before: [u32],
  heap: Heap,
  was: Chains,
  after: [u32],
  cell: Int,
  bucket: Int,
  rank: Int,
) {
  spec id = cell_at(before, cell)

  require is_heap(before, heap),
    is_table(before, heap, was),
    0 <= bucket < layout.total(before, :bucket_count)
  require was.is_link(cell, bucket, rank), 0 <= cell < before.size, id != 0
  require after == before.with_item_at(cell, cell_at(before, id + 1))

  claim is_table(after, heap, was.without(id)) and keeps_slots(before, heap, after, heap)
  claim same_header(before, after)

  live_slots_have_links(before, heap)
  following(before, heap, was, cell, bucket, rank)
  prove heap.role(cell) is :bucket(_) | :link
  prove has_pages(after, heap, was.directories, was.pages)
  prove has_chains(after, heap, was.without(id), layout.total(before, :bucket_count))
}

pub proof fn emptying(before: [u32], heap: Heap, was: Chains, after: [u32], bucket: Int) {
  spec head = cell_in(was.pages, bucket)

  require is_heap(before, heap),
    is_table(before, heap, was),
    0 <= bucket < layout.total(before, :bucket_count)
  require 0 <= head < before.size, after == before.with_item_at(head, 0)

  claim is_table(after, heap, was.without_bucket(bucket)) and keeps_slots(before, heap, after, heap)
  claim same_header(before, after)

  live_slots_have_links(before, heap)
  prove heap.role(head) == :bucket(bucket)
  prove has_pages(after, heap, was.directories, was.pages)
  prove has_chains(after, heap, was.without_bucket(bucket), layout.total(before, :bucket_count))
}

// A change to a slot that's in no chain leaves the table alone.
pub proof fn table_stays(
  before: [u32],
  was: Heap,
  after: [u32],
  now: Heap,
  chains: Chains,
  id: StateId,
) {
  require is_heap(before, was),
    is_table(before, was, chains),
    keeps_table(before, was, after, now, id)
  require id == 0 or not chains.has(id)
  require every other: StateId { other == id or not was.is_live(other) or now.is_live(other) }
  claim is_table(after, now, chains)
  claim layout.total(after, :bucket_count) == layout.total(before, :bucket_count)
  claim layout.total(after, :root) == layout.total(before, :root)
}

pub spec fn same_header(before: [u32], after: [u32]) -> Bool {
  every cell in 0..cells_per_page { cell_at(after, cell) == cell_at(before, cell) }
}

proof fn growing(pages: [Int], page: Int) {
  spec start = pages.size * links_per_page
  claim every index in 0..start { cell_in(pages + [page], index) == cell_in(pages, index) }
  claim every index in start..start + links_per_page {
    cell_in(pages + [page], index) == page * cells_per_page + index - start
  }
}

// `after` has a new page of zeros at its end, and this cell links to it.
spec fn links_new_page(before: [u32], after: [u32], link: Int, page: Int) -> Bool {
  before.size <= page * cells_per_page
    and after.size == (page + 1) * cells_per_page
    and after.size <= id_count
    and every cell, value in after {
      value == if cell == link { page } else { Int(cell_at(before, cell)) }
    }
}

spec fn keeps_totals(before: [u32], after: [u32]) -> Bool {
  layout.total(after, :bucket_count) == layout.total(before, :bucket_count)
    and layout.total(after, :root) == layout.total(before, :root)
}

pub proof fn adding_directory(before: [u32], was: Heap, chains: Chains, after: [u32], page: Int) {
  spec index = chains.directories.size
  spec now = with_directory(was, page, index)
  spec grown = Chains { ..chains, directories: chains.directories + [page] }

  require is_heap(before, was), is_growing(before, was, chains), index < layout.max_directories
  require links_new_page(before, after, layout.directories_at / 4 + index, page)

  claim is_growing(after, now, grown)
    and keeps_slots(before, was, after, now)
    and keeps_totals(before, after)
}

pub proof fn adding_buckets(before: [u32], was: Heap, chains: Chains, after: [u32], page: Int) {
  spec index = chains.pages.size
  spec now = with_buckets(was, page, index)
  spec grown = Chains { ..chains, pages: chains.pages + [page] }

  require is_heap(before, was),
    is_growing(before, was, chains),
    index < chains.directories.size * links_per_page
  require links_new_page(before, after, cell_in(chains.directories, index), page)

  claim is_growing(after, now, grown)
    and keeps_slots(before, was, after, now)
    and keeps_totals(before, after)

  live_slots_have_links(before, was)
  growing(chains.pages, page)
  prove was.role(cell_in(chains.directories, index)) == :page_link(index)
  prove has_pages(after, now, grown.directories, grown.pages)
  prove has_chains(after, now, grown, layout.total(before, :bucket_count))
}

// Counts one more bucket, whose page is there.
pub proof fn counting(before: [u32], heap: Heap, chains: Chains, after: [u32]) {
  spec bucket_count = layout.total(after, :bucket_count)

  require is_heap(before, heap),
    is_growing(before, heap, chains),
    layout.only_changes(before, after, :bucket_count)
  require bucket_count == layout.total(before, :bucket_count) + 1
  require chains.pages.size == (bucket_count + links_per_page - 1) / links_per_page
  require chains.directories.size == (chains.pages.size + links_per_page - 1) / links_per_page

  claim is_table(after, heap, chains) and keeps_slots(before, heap, after, heap)
  claim layout.total(after, :root) == layout.total(before, :root)
}

pub proof fn total_changes(
  before: [u32],
  heap: Heap,
  chains: Chains,
  after: [u32],
  field: layout.Field,
) {
  require is_heap(before, heap), is_table(before, heap, chains)
  require field is :root | :word_count, layout.only_changes(before, after, field)
  claim is_table(after, heap, chains)
    and layout.total(after, :bucket_count) == layout.total(before, :bucket_count)
}
