// Lemmas about splitting a bucket, and about changes that leave the table alone.
part of lookup

proof fn only_the_stand_in_moves(encoded: [u8], count: Size) {
  require 0 < count < 1 << 56
  claim home(encoded, count) == count - highest_bit(count)
    or home(encoded, count + 1) == home(encoded, count)

  if encoded.size <= page_size { only_the_stand_in_splits(xxh.xxh64(encoded), count) }
}

proof fn only_the_stand_in_splits(hash: u64, count: Size) {
  require 0 < count < 1 << 56
  claim bucket_for(hash, count) == count - highest_bit(count)
    or bucket_for(hash, count + 1) == bucket_for(hash, count)

  half = highest_bit(count)
  prove highest_bit(count + 1) == if count + 1 < 2 * half { half } else { 2 * half }
}

// The table isn't disturbed by storing or freeing a state that it doesn't list, or with an id of 0,
// by a change to a count.
pub proof fn slot_changes(before: Pager, after: Pager, id: StateId) {
  require is_sound(before), slots.are_sound(after), after.chains == before.chains
  require heap.keeps_table(before.cells(), before.heap, after.cells(), after.heap, id)
  require id == 0 or not before.chains.has(id)
  require every other: StateId {
    other == id
      or (after.heap.is_live(other) == before.heap.is_live(other)
        and after.heap.contents[other] == before.heap.contents[other])
  }

  claim is_sound(after)
    and layout.total(after.cells(), :root) == layout.total(before.cells(), :root)

  chains.table_stays(before.cells(), before.heap, after.cells(), after.heap, before.chains, id)
}

pub proof fn total_changes(before: Pager, after: Pager, field: layout.Field) {
  require is_sound(before),
    after.is_faithful,
    after.chains == before.chains,
    after.heap == before.heap
  require field is :root | :word_count, layout.only_changes(before.cells(), after.cells(), field)
  claim is_sound(after)

  heap.slots_stay(before.cells(), before.heap, after.cells(), after.heap)
  chains.total_changes(before.cells(), before.heap, before.chains, after.cells(), field)
}
