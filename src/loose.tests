import system { FakeDisk }
import ./fixtures { graph_with }
import ./glob { Glob }
import ./model { Phrase, Pieces, fills_loosely, key, spells, spells_with_all, write_phrase }
import ./rack { Rack }

with Fs, Disk, FileInfo, FileControl = FakeDisk.new()

fn found_by<F: Filter>(words: [Text], take inner: F) -> List<Text> {
  var pager = graph_with(words)
  search.find(edit pager, new(inner))
}

fn distinct_words(phrases: [Phrase]) -> List<Text> {
  Set.of(phrases.map(phrase => write_phrase(phrase))).keys().sorted()
}

test "a loose rack finds what a plain scan of the keys does" (
  phrases: List<Phrase>,
  tiles: Phrase,
) {
  words = distinct_words(phrases)
  text = write_phrase(tiles)
  plain = key(text) + "?".repeat(text.count("?"))
  expect found_by(words, Rack.new(fold_tiles(text)))
    == words.filter(word => key(word) != "" and spells(key(word), plain))
  expect found_by(words, Rack.new(fold_tiles(text), uses_all: true))
    == words.filter(word => key(word) != "" and spells_with_all(key(word), plain))
}

test "guesses match what a plain scan of the keys does" (
  phrases: List<Phrase>,
  asked: List<Phrase>,
) {
  words = distinct_words(phrases)
  guesses = (asked + phrases.first_items(2)).map(phrase => write_phrase(phrase))
  var pager = graph_with(words)
  expect matches(edit pager, guesses) == guesses.map(guess => {
    words.filter(word => if key(guess) == "" { word == guess } else { key(word) == key(guess) })
  })
}

test "a loose pattern finds what a plain scan of the keys does" (
  phrases: List<Phrase>,
  pieces: Pieces,
) {
  words = distinct_words(phrases)
  expect found_by(words, Glob.new(glob.parse(pieces.map(piece => piece.text).join(""))))
    == words.filter(word => key(word) != "" and fills_loosely(key(word).char_list(), pieces))
}

test "each word is on a line with all those that share its key, if any do" (phrases: List<Phrase>) {
  words = distinct_words(phrases)
  expect clashes(words) == words.filter_map(word => {
    same = words.filter(other => key(other) == key(word))
    if key(word) != "" and same.size > 1 and same[0] == word { same } else { none }
  })
}
