import io
import random
import system { FakeDisk }
import ./audit
import ./fixtures { commit_to_file }
import ./model { Spelling, fewest_states, spell }
import ./slots

with Fs, Disk, FileInfo, FileControl = FakeDisk.new()

fn add(word: Str) -> Change { Change { word, is_wanted: true } }

fn remove(word: Str) -> Change { Change { word, is_wanted: false } }

// Reads the words straight from the states.
fn endings(edit pager: Pager, id: StateId) -> List<List<u8>> {
  loaded = slots.load(edit pager, id)
  var found: List<List<u8>> = if loaded.is_final { [[]] } else { [] }
  for step in loaded.steps {
    for ending in endings(edit pager, step.target) { found.push(concat([[step.label], ending])) }
  }

  found
}

fn expect_exactly(edit pager: Pager, words: [Text]) {
  found = if root(edit pager) is some(id) { endings(edit pager, id) } else { [] }
  expect found == words.sorted().map(word => copy word.bytes)
  expect layout.get(edit pager, :word_count) == words.size
  expect layout.get(edit pager, :state_count) == fewest_states(words)
  audit.check(edit pager)
}

fn apply_to_set(edit words: Set<Text>, changes: [Change]) -> Tally {
  before = copy words
  for change in changes {
    if change.is_wanted { words.add(change.word) } else { words.swap_remove(change.word) }
  }

  Tally { added: words.difference(before).size, removed: before.difference(words).size }
}

fn apply_to_both(edit pager: Pager, edit words: Set<Text>, changes: List<Change>) {
  expect apply(edit pager, Batch.of(changes)) == apply_to_set(edit words, changes)
  expect_exactly(edit pager, words.keys())
  for change in changes {
    expect has(edit pager, change.word) == words.has(change.word)
  }
}

test "a shared ending is copied before it changes, and merged again afterward" {
  var pager = new()
  _ = apply(edit pager, Batch.of([add("tap"), add("top")]))
  expect layout.get(edit pager, :state_count) == 4

  _ = apply(edit pager, Batch.of([add("taps")]))
  expect has(edit pager, "taps") and not has(edit pager, "tops")
  expect layout.get(edit pager, :state_count) == 6  // Those after "ta" and "tap" are copies.

  _ = apply(edit pager, Batch.of([add("tops")]))
  expect layout.get(edit pager, :state_count) == 5

  _ = apply(edit pager, Batch.of([remove("tap")]))
  expect_exactly(edit pager, ["taps", "top", "tops"])
}

test "wide states that differ only in their last step aren't merged" {
  shared_steps = each(12, 60)
  var pager = new(), words = Set<Text>(), changes = List<Change>()
  for first in 0..26 {
    start = "{Char(u8('a' + first))}"
    for second in 0..shared_steps { changes.push(add("{start}{Char(u8(' ' + second))}")) }
    changes.push(add("{start}{Char(u8('a' + first))}"))
  }

  apply_to_both(edit pager, edit words, changes)
}

test "the last change to a word counts" {
  var pager = new()
  expect apply(edit pager, Batch.of([add("a"), remove("b"), remove("a"), add("b"), add("b")]))
    == Tally { added: 1, removed: 0 }
  expect_exactly(edit pager, ["b"])
}

test "the graph agrees with a plain set" (batches: List<List<(Spelling, Bool)>>) {
  var pager = new(), words = Set<Text>()
  for batch in batches {
    changes = batch.map(((letters, is_wanted)) => Change { word: spell(letters), is_wanted })
    apply_to_both(edit pager, edit words, changes)
  }
}

test "a word that one batch adds and the next removes is counted in both" {
  var pager = new()
  batches = [Batch.of([add("a"), add("b")]), Batch.of([]), Batch.of([remove("a"), add("b")])]
  expect apply_in_order(edit pager, batches) == [
    Tally { added: 2, removed: 0 },
    Tally { added: 0, removed: 0 },
    Tally { added: 0, removed: 1 },
  ]
  expect_exactly(edit pager, ["b"])
}

test "batches in order agree with a plain set" (lines: List<List<(Spelling, Bool)>>) {
  var pager = new(), words = Set<Text>(), batches = List<Batch>(), expected = List<Tally>()
  for batch in lines {
    changes = batch.map(((letters, is_wanted)) => Change { word: spell(letters), is_wanted })
    expected.push(apply_to_set(edit words, changes))
    batches.push(Batch.of(changes))
  }

  expect apply_in_order(edit pager, batches) == expected
  expect_exactly(edit pager, words.keys())
}

test "every single edit to every list of these words" {
  all = ["a", "b", "aa", "ab", "ba", "bb", "aab", "bab"]
  for chosen in 0..1 << all.size {
    var start = new(), start_words = Set<Text>()
    changes =
      List.filled_by(all.size, i => Change { word: all[i], is_wanted: (chosen >> i) % 2 == 1 })
    apply_to_both(edit start, edit start_words, changes)
    for change in changes {
      apply_to_both(edit start, edit start_words, [
        Change { ..change, is_wanted: not change.is_wanted },
      ])
      apply_to_both(edit start, edit start_words, [change])
    }
  }
}

test "a long run of edits to a crowded list, which ends with nothing left" (seed: u64) {
  var rng = random.new(seed), pager = new(), words = Set<Text>()
  for _ in 0..12 {
    changes = List.filled_by(1 + rng.below(30), _ => {
      word = (2 + rng.below(126)).to_radix(2, 1)[1..]
      Change { word, is_wanted: rng.below(3) > 0 }
    })

    apply_to_both(edit pager, edit words, changes)
  }

  apply_to_both(edit pager, edit words, words.map(word => remove(word)))
  expect layout.get(edit pager, :used_bytes) == 0
}

test "edits to a file of many pages, through a cache of one" {
  var rng = random.new(1), words = Set<Text>()
  io.save("graph", new().into_bytes())
  for _ in 0..3 {
    var changes = words.keys().filter(_ => rng.below(4) == 0).map(word => remove(word))
    for _ in 0..400 { changes.push(add(rng.below(1 << 24).hex(1))) }

    var pager = Pager.open(io.open("graph"), cache_pages: 1)
    apply_to_both(edit pager, edit words, changes)
    commit_to_file(pager)
  }

  var saved = Pager.open(io.open("graph"), cache_pages: 1)
  expect saved.page_count() > 8
  expect_exactly(edit saved, words.keys())
}
