import system { FakeDisk }
import ./choices { Choices }
import ./fixtures { graph_with }
import ./model { Clue, Spelling, fills, spell, spells, spells_with_all, write_clue }
import ./pattern { Pattern }
import ./rack { Rack }
import ./slots

with Fs, Disk, FileInfo, FileControl = FakeDisk.new()

fn matches<F: Filter>(words: [Text], take filter: F) -> List<Text> {
  var pager = graph_with(words)
  find(edit pager, filter)
}

fn distinct_words(spellings: [Spelling]) -> List<Text> {
  Set.of(spellings.map(letters => spell(letters))).keys().sorted()
}

test "every word is listed once, in order" (spellings: List<Spelling>) {
  expect matches(spellings.map(letters => spell(letters)), Everything {})
    == distinct_words(spellings)
}

test "a pattern finds what a plain scan does" (spellings: List<Spelling>, clue: Clue) {
  words = distinct_words(spellings)
  text = write_clue(clue)
  expect matches(words, Pattern.new(text)) == words.filter(word => fills(word, text))
}

test "a rack finds what a plain scan does" (spellings: List<Spelling>, clue: Clue) {
  words = distinct_words(spellings)
  text = write_clue(clue)
  expect matches(words, Rack.new(text)) == words.filter(word => spells(word, text))
  expect matches(words, Rack.new(text, uses_all: true))
    == words.filter(word => spells_with_all(word, text))
}

test "one walk finds each chosen word once" (spellings: List<Spelling>, asked: List<Spelling>) {
  words = distinct_words(spellings)
  chosen = (asked + spellings.first_items(2) + asked).map(letters => spell(letters))
  expect matches(words, Choices.new(chosen)) == words.filter(word => chosen.has(word))
}

test "a question mark in a word takes a blank" {
  expect matches(["a?", "a??"], Rack.new("?a")) == ["a?"]
  expect matches(["a?", "ab"], Pattern.new("a?")) == ["a?", "ab"]
}

test "a blank is one letter, of one to four bytes" {
  words: List<Text> = ["ab", "abc", "ac", "aéc", "a字c", "a🧩c", "aéec"]
  expect matches(words, Pattern.new("a?c")) == ["abc", "aéc", "a字c", "a🧩c"]
  expect matches(words, Pattern.new("?字?")) == ["a字c"]
  expect matches(words, Pattern.new("?????")) == []
}

test "a graph that loops is reported" {
  var pager = graph.new(), looping = State.new()
  id = slots.allocate(edit pager, looping.encode())
  looping.link(each('a', 0xf0), id)
  pager.write(slots.address(id) + 8, looping.encode())
  layout.set(edit pager, :root, id)
  expect find(edit pager, Everything {}) fails Damaged { .. }
}
