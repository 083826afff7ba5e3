// These damage pages in memory, as a bug would, so no checksum gives the damage away.
import system { FakeDisk }
import ./compaction
import ./fixtures { graph_with, set_words }
import ./graph
import ./search { Everything }
import ./state { StateId }

with Fs, Disk, FileInfo, FileControl = FakeDisk.new()

// Has the words "ax" and "by", and some free slots.
fn sample() -> Pager {
  var pager = graph_with(["ax", "by", "cats"])
  set_words(edit pager, ["cats"], false)
  check(edit pager)
  pager
}

fn after(edit pager: Pager, beginning: Str) -> StateId {
  var id = graph.root(edit pager) else panic("the sample has words")
  for label in beginning.bytes {
    id = slots.load(edit pager, id).target(label) else panic("the sample has this beginning")
  }

  id
}

fn problem(edit pager: Pager) -> Text {
  check(edit pager) catch Damaged(damage) { return damage.problem }
  "none"
}

// Gives the state after "b" this one step.
fn rewrite_step(edit pager: Pager, label: u8, beginning: Str) {
  var changed = State.new()
  changed.link(label, after(edit pager, beginning))
  id = after(edit pager, "b")
  pager.write(slots.address(id) + 8, changed.encode())
}

test "two equivalent states are found" {
  var pager = sample()
  rewrite_step(edit pager, 'x', "ax")
  expect problem(edit pager) == "the graph isn't minimal"
}

test "a loop is found" {
  var pager = sample()
  rewrite_step(edit pager, 'y', "")
  expect problem(edit pager) == "a path in the graph has no end"
}

test "a wrong total is found" {
  var pager = sample()
  field = each(Field.word_count, Field.state_count, Field.used_bytes, Field.free_bytes)
  right = layout.get(edit pager, field)
  layout.adjust(edit pager, field, 4)
  expect problem(edit pager) == "its header's {field.name} should be {right}"
}

test "a wrong reference count is found" {
  var pager = sample()
  id = after(edit pager, "ax")
  slots.drop_reference(edit pager, id)
  expect problem(edit pager) == "state {id} has the wrong reference count"
}

test "a state that the lookup table lacks is found" {
  var pager = sample()
  id = after(edit pager, "a")
  encoded = slots.load(edit pager, id).encode()
  lookup.remove(edit pager, id, encoded)
  expect problem(edit pager) == "the lookup table lacks state {id}"
}

test "a stray state in the lookup table is found" {
  var pager = sample(), stray = State.new()

  // This label puts it in a chain of its own. In the others' it would make that too long to be
  // real.
  stray.link('a', after(edit pager, "ax"))
  id = slots.allocate(edit pager, stray.encode())
  lookup.insert(edit pager, id, stray.encode())
  layout.adjust(edit pager, :state_count, -1)
  expect problem(edit pager) == "the lookup table has states that aren't live"
}

test "a free slot that has references is found" {
  var pager = sample()
  id = pager.get32(layout.free_list_link(1))
  pager.set32(slots.address(id), 1)
  expect problem(edit pager) == "state {id} has the wrong reference count"
}

test "a live state on a free list is found" {
  var pager = sample()
  id = after(edit pager, "a")
  pager.set32(layout.free_list_link(1), id)
  expect problem(edit pager) == "two things overlap at byte {slots.address(id)}"
}

test "a total that the file has no room for is found" {
  var pager = sample()
  layout.set(edit pager, :state_count, 1 << 40)
  expect problem(edit pager) == "its header's state_count is out of range"
}

// The sample uses only the first bytes of each page.
type Offset = Int where 0 <= it < 140

test "no job panics or hangs on a wrong byte" (page: u8, offset: Offset, value: u8) {
  var pager = sample()
  pager.write(Int(page) % pager.page_count() * page_size + offset, [value])
  {
    match each(0..4) {
      0 => check(edit pager)
      1 => _ = search.find(edit pager, Everything {})
      2 => compaction.compact(edit pager)
      else => {
        set_words(edit pager, ["axe", "bx", "dogs"], true)
        set_words(edit pager, ["ax", "by"], false)
      }
    }
  } catch Damaged(_) {}
}
