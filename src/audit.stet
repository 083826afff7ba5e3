// Checks a whole graph file, trusting none of its counts or its lookup table.
import bitset { BitSet }
import ./layout { Field }
import ./lookup
import ./minimal
import ./pager { Damaged, Pager, page_size }
import ./slots
import ./snapshot { Snapshot }
import ./state { State, max_steps }

// Fails with the first thing that's wrong.
pub fn check(edit pager: Pager) {
  claim if succeeds { minimal.is_minimal returned true }

  for number in 0..pager.page_count() { _ = pager.get32(number * page_size) }

  live = snapshot.read(edit pager)
  if not minimal.is_minimal(live.states) { fail Damaged { problem: "the graph isn't minimal" } }

  expect_total(edit pager, :state_count, live.states.size)
  expect_total(edit pager, :word_count, count_words(live.states))
  check_references(edit pager, live)
  check_lookup(edit pager, live)
  check_space(edit pager, live)
}

fn expect_total(edit pager: Pager, field: Field, actual: Int) {
  if layout.get(edit pager, field) != actual {
    fail Damaged { problem: "its header's {field.name} should be {actual}" }
  }
}

fn count_words(states: [State]) -> Size {
  var endings = List<Size>()
  for each in states {
    var count: Size = Int(each.is_final)
    for step in each.steps {
      count = Size.of(count + endings[step.target]) else fail layout.out_of_range(:word_count)
    }

    endings.push(count)
  }

  endings.last() else 0
}

fn check_references(edit pager: Pager, live: Snapshot) {
  for at, count in live.reference_counts() {
    if slots.references(edit pager, live.ids[at]) != count { fail slots.miscounted(live.ids[at]) }
  }
}

fn check_lookup(edit pager: Pager, live: Snapshot) {
  for id in live.ids {
    encoded = slots.load_encoded(edit pager, id)
    if lookup.find(edit pager, encoded) != id { fail lookup.missing(id) }
  }

  if lookup.count_entries(edit pager) != live.ids.size {
    fail Damaged { problem: "the lookup table has states that aren't live" }
  }
}

// No byte may belong to two things, now or when more slots are handed out.
fn check_space(edit pager: Pager, live: Snapshot) {
  var taken = BitSet.new(), used_bytes = 0, free_bytes = 0
  for address in lookup.page_addresses(edit pager) { occupy(edit taken, pager, address, page_size) }
  for number in 0..pager.page_count() {
    if pager.is_sum_page(number) { occupy(edit taken, pager, number * page_size, page_size) }
  }

  fresh = layout.get(edit pager, :fresh_slot)
  if fresh != 0 {
    occupy(edit taken, pager, fresh, page_size - fresh % page_size)
  }

  for at, id in live.ids {
    size = slots.size_for(live.states[at].steps.size)
    occupy(edit taken, pager, slots.address(id), size)
    used_bytes += size
  }

  for step_count in 0..=max_steps {
    var id = pager.get32(layout.free_list_link(step_count))
    while id != 0 {
      occupy(edit taken, pager, slots.address(id), slots.size_for(step_count))
      if slots.references(edit pager, id) != 0 { fail slots.miscounted(id) }
      free_bytes += slots.size_for(step_count)
      id = pager.get32(slots.link(id))
    }
  }

  expect_total(edit pager, :used_bytes, used_bytes)
  expect_total(edit pager, :free_bytes, free_bytes)
}

fn occupy(edit taken: BitSet, pager: Pager, address: Size, size: Size) {
  if not page_size <= address < pager.page_count() * page_size {
    fail Damaged { problem: "a link leads outside the pages" }
  }

  units = size / slots.unit
  if taken.add_range(address / slots.unit, address / slots.unit + units) != units {
    fail Damaged { problem: "two things overlap at byte {address}" }
  }
}
