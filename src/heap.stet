// What proofs know about the slots: the job of each cell in the file, and what each live slot
// holds. None of it exists in a run. `is_heap` ties it to the file's cells.
import ./layout
import ./memory { cell_at, has_bytes, same_outside }
import ./pager { cells_per_page, page_size, usable_size }
import ./state { StateId, max_steps }

pub const id_count = 1 << 32

pub spec type Role =
  | unused          // or in the header, or in a sum page
  | count(Int)      // starts a slot for a state with this many steps
  | link            // comes second in a slot
  | body(Int)       // is further on in the slot with this id
  | page_link(Int)  // links to the lookup table's page of buckets with this index
  | bucket(Int)     // links to this bucket's first state

// `contents` has each state's bytes, and `references` its count. Both are by id, and are empty and
// 0 unless the slot is live.
pub spec data Heap { roles: List<Role>, contents: List<List<u8>>, references: List<u32> }
  where roles.size == id_count and contents.size == id_count and references.size == id_count

pub spec fn Heap.empty() -> Heap {
  claim every cell in 0..id_count {
    result.roles[cell] is :unused
      and result.contents[cell].is_empty()
      and result.references[cell] == 0
  }

  ids = range_list(0, id_count)
  Heap {
    roles: ids.map(_ => Role.unused),
    contents: ids.map(_ => List<u8>()),
    references: ids.map(_ => u32(0)),
  }
}

pub spec fn Heap.role(self, cell: Int) -> Role { @roles.get(cell) else :unused }

pub spec fn Heap.is_live(self, id: StateId) -> Bool { @references[id] > 0 }

// Gives jobs to the cells from `start` up to `end`.
pub spec fn Heap.with_roles(self, start: Int, end: Int, role_of: fn(Int) -> Role) -> Heap {
  Heap {
    ..self,
    roles: range_list(0, id_count)
      .map(cell => if start <= cell < end { role_of(cell) } else { @roles[cell] }),
  }
}

// The number of cells in a slot.
pub spec fn width(step_count: Int) -> Int { (13 + 5 * step_count) / 4 }

// Slots never overlap each other or the lookup table, and each holds what `heap` says.
pub spec fn is_heap(cells: [u32], heap: Heap) -> Bool {
  opaque
  cells_per_page <= cells.size <= id_count
    and cells.size % cells_per_page == 0
    and (every cell in 0..id_count {
      heap.roles[cell] is :unused or cells_per_page <= cell < cells.size
    })
    and (every id: StateId { is_slot(cells, heap, id) })
    and (every step_count in 0..=max_steps {
      is_next_free(heap, cell_at(cells, layout.free_lists_at / 4 + step_count), step_count)
    })
    and is_fresh(cells, heap, layout.total(cells, :fresh_slot))
}

spec fn is_slot(cells: [u32], heap: Heap, id: StateId) -> Bool {
  :count(step_count) =
    heap.roles[id] else return not heap.is_live(id) and heap.contents[id].is_empty()
  0 <= step_count <= max_steps
    and id % cells_per_page + width(step_count) <= usable_size / 4
    and heap.role(id + 1) is :link
    and (every cell in id + 2..id + width(step_count) { heap.role(cell) == :body(id) })
    and cell_at(cells, id) == heap.references[id]
    and if heap.is_live(id) {
      state.is_encoding(heap.contents[id], step_count)
        and has_bytes(cells, 4 * id + 8, heap.contents[id])
    } else {
      heap.contents[id].is_empty() and is_next_free(heap, cell_at(cells, id + 1), step_count)
    }
}

// A free list has only slots of its own size.
spec fn is_next_free(heap: Heap, next: StateId, step_count: Int) -> Bool {
  next == 0 or heap.roles[next] == :count(step_count)
}

// The rest of the page from this address on is unused, and zeros.
spec fn is_fresh(cells: [u32], heap: Heap, address: Int) -> Bool {
  end = address / page_size * cells_per_page + usable_size / 4
  address == 0
    or (address > page_size
      and address % 4 == 0
      and end <= cells.size
      and every cell in address / 4..end {
        heap.role(cell) is :unused and cell_at(cells, cell) == 0
      })
}

// The lookup table's cells are as they were, and so are the root and the link of each slot but
// `id`.
pub spec fn keeps_table(before: [u32], was: Heap, after: [u32], now: Heap, id: Int) -> Bool {
  before.size <= after.size and every cell in 0..before.size {
    is_kept = match was.role(cell) {
      :page_link(_) | :bucket(_) => true
      :link => cell != id + 1
      else => cell < cells_per_page and not layout.is_for_slots(cell)
    }

    not is_kept or (after[cell] == before[cell] and now.role(cell) == was.role(cell))
  }
}

// No slot has changed, apart from the links of live ones, and any new page is the lookup table's.
pub spec fn keeps_slots(before: [u32], was: Heap, after: [u32], now: Heap) -> Bool {
  before.size <= after.size <= id_count
    and after.size % cells_per_page == 0
    and now.contents == was.contents
    and now.references == was.references
    and every cell in 0..id_count {
      if cell < before.size {
        now.roles[cell] == was.roles[cell]
          and (after[cell] == before[cell] or is_outside_slots(was, cell))
      } else {
        now.roles[cell] is :unused
          or (cell < after.size and now.roles[cell] is :page_link(_) | :bucket(_))
      }
    }
}

pub spec fn is_outside_slots(heap: Heap, cell: Int) -> Bool {
  match heap.role(cell) {
    :page_link(_) | :bucket(_) => true
    :link => (heap.references.get(cell - 1) else 0) > 0
    :unused => cell < cells_per_page and not layout.leads_to_free_space(cell)
    :count(_) | :body(_) => false
  }
}

// A slot is as it was, if nothing has been written in it and no cell has lost its job.
proof fn slot_stays(before: [u32], was: Heap, after: [u32], now: Heap, id: StateId) {
  require is_slot(before, was, id)
  require every cell in 0..id_count {
    was.roles[cell] is :unused or now.roles[cell] == was.roles[cell]
  }

  require was.roles[id] is :count(_) or now.roles[id] is not :count(_)
  require now.contents[id] == was.contents[id], now.is_live(id) == was.is_live(id)
  require was.roles[id] is not :count(_) or cell_at(after, id) == now.references[id]
  require was.roles[id] is not :count(_)
    or was.is_live(id)
    or cell_at(after, id + 1) == cell_at(before, id + 1)
  require every cell in 0..id_count {
    was.roles[cell] != :body(id) or cell_at(after, cell) == cell_at(before, cell)
  }

  claim is_slot(after, now, id)
}

pub proof fn recounting(
  before: [u32],
  was: Heap,
  after: [u32],
  now: Heap,
  id: StateId,
  count: u32,
) {
  require is_heap(before, was), was.is_live(id), count > 0, id < before.size
  require after == before.with_item_at(id, count)
  require now == Heap { ..was, references: was.references.with_item_at(id, count) }
  claim is_heap(after, now) and keeps_table(before, was, after, now, 0)

  prove every other: StateId { is_slot(after, now, other) }
}

pub proof fn slots_stay(before: [u32], was: Heap, after: [u32], now: Heap) {
  require is_heap(before, was), keeps_slots(before, was, after, now)
  claim is_heap(after, now)

  prove every id: StateId { is_slot(after, now, id) } by { slot_stays(before, was, after, now, id) }
}

pub spec fn Heap.with_slot(self, id: StateId, step_count: Int) -> Heap {
  @with_roles(id, id + width(step_count), cell => {
    if cell == id { :count(step_count) } else if cell == id + 1 { :link } else { :body(id) }
  })
}

// Cuts a free slot from the unused end of the newest page of slots, or from a new page.
pub proof fn cutting(before: [u32], was: Heap, after: [u32], id: StateId, step_count: Int) {
  spec now = was.with_slot(id, step_count)

  require is_heap(before, was), 0 <= step_count <= max_steps
  require before.size <= after.size <= id_count, after.size % cells_per_page == 0
  require id > 0 and 4 * id == layout.total(before, :fresh_slot)
    or (id >= before.size and id == after.size - cells_per_page)
  require id % cells_per_page + width(step_count) <= usable_size / 4
  require layout.total(after, :fresh_slot) == 4 * (id + width(step_count))
  require every cell, value in after {
    layout.is_part_of(cell, :fresh_slot) or value == cell_at(before, cell)
  }

  claim is_heap(after, now) and now.roles[id] == :count(step_count) and not now.is_live(id)
  claim keeps_table(before, was, after, now, 0)

  end = id / cells_per_page * cells_per_page + usable_size / 4
  prove id >= cells_per_page and end <= after.size
  prove every cell in id..end { was.role(cell) is :unused and cell_at(after, cell) == 0 }
  prove every other: StateId { is_slot(after, now, other) } by {
    if other != id { slot_stays(before, was, after, now, other) }
  }

  prove is_fresh(after, now, 4 * (id + width(step_count)))
}

// Takes the first slot off a free list.
pub proof fn reusing(before: [u32], heap: Heap, after: [u32], id: StateId, step_count: Int) {
  spec list = layout.free_lists_at / 4 + step_count

  require is_heap(before, heap), 0 <= step_count <= max_steps
  require id > 0, id == cell_at(before, list), cell_at(before, id) == 0
  require list < before.size, after == before.with_item_at(list, cell_at(before, id + 1))

  claim is_heap(after, heap) and heap.roles[id] == :count(step_count) and not heap.is_live(id)
  claim keeps_table(before, heap, after, heap, 0)

  prove every other: StateId { is_slot(after, heap, other) } by {
    slot_stays(before, heap, after, heap, other)
  }
}

pub spec fn Heap.with_state(self, id: StateId, encoded: [u8], count: u32) -> Heap {
  Heap {
    ..self,
    contents: @contents.with_item_at(id, encoded),
    references: @references.with_item_at(id, count),
  }
}

// Stores a state in a free slot.
pub proof fn filling(
  before: [u32],
  was: Heap,
  after: [u32],
  id: StateId,
  encoded: [u8],
  step_count: Int,
) {
  spec now = was.with_state(id, encoded, cell_at(after, id))

  require is_heap(before, was), was.roles[id] == :count(step_count), not was.is_live(id)
  require state.is_encoding(encoded, step_count),
    has_bytes(after, 4 * id + 8, encoded),
    cell_at(after, id) > 0
  require same_outside(before, after, id, id + width(step_count))

  claim is_heap(after, now) and keeps_table(before, was, after, now, id)

  prove is_slot(after, now, id)
  prove every other: StateId { is_slot(after, now, other) } by {
    if other != id { slot_stays(before, was, after, now, other) }
  }
}

// Puts a live slot at the front of its free list.
pub proof fn freeing(before: [u32], was: Heap, after: [u32], id: StateId, step_count: Int) {
  spec list = layout.free_lists_at / 4 + step_count
  spec now = was.with_state(id, [], 0)

  require is_heap(before, was), was.is_live(id), state.is_encoding(was.contents[id], step_count)
  require cells_per_page <= id, id + 1 < before.size
  require after
    == before.with_item_at(id, 0).with_item_at(id + 1, before[list]).with_item_at(list, id)

  claim is_heap(after, now) and keeps_table(before, was, after, now, id)

  prove is_slot(before, was, id)
  prove every other: StateId { is_slot(after, now, other) } by {
    if other != id { slot_stays(before, was, after, now, other) }
  }
}

// This is all that the lookup table needs to know about where the slots are.
pub proof fn live_slots_have_links(cells: [u32], heap: Heap) {
  require is_heap(cells, heap)
  claim cells_per_page <= cells.size <= id_count and cells.size % cells_per_page == 0
  claim every cell in 0..id_count {
    heap.roles[cell] is :unused or cells_per_page <= cell < cells.size
  }

  claim every id: StateId {
    if heap.is_live(id) { id >= cells_per_page and heap.role(id + 1) is :link }
  }
}
