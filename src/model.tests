// A plain word list, written from the spec, for tests to compare the graph with.

// Few letters and short words, so that beginnings and endings are often shared. In UTF-8, é and è
// start alike, and é and ũ end alike.
pub table Letter | text: Str {
  a              | "a"
  b              | "b"
  e_acute        | "é"
  e_grave        | "è"
  u_tilde        | "ũ"
}

pub type Spelling = List<Letter> where 1 <= it.size <= 4

pub fn spell(letters: [Letter]) -> Text { letters.map(letter => letter.text).join("") }

// A pattern or a rack, in which none is a blank.
pub type Clue = List<Letter?> where 1 <= it.size <= 5

pub fn write_clue(clue: Clue) -> Text { clue.map(letter => letter?.text else "?").join("") }

pub fn fills(word: Str, pattern: Str) -> Bool {
  (letters, places) = (word.char_list(), pattern.char_list())
  if letters.size != places.size { return false }
  for i, place in places {
    if place != '?' and place != letters[i] { return false }
  }

  true
}

// A rack spells a word if it has a blank for each letter that it's short of.
pub fn spells(word: Str, rack: Str) -> Bool {
  (letters, tiles) = (word.char_list(), rack.char_list())
  short = Set.of(letters).keys().sum(letter => {
    max(letters.count(each => each == letter) - tiles.count(each => each == letter), 0)
  })

  short <= tiles.count(tile => tile == '?')
}

// Each letter takes one tile, so none is left over if there are as many letters as tiles.
pub fn spells_with_all(word: Str, rack: Str) -> Bool {
  spells(word, rack) and word.char_count() == rack.char_count()
}

// A minimal graph has one state for each different set of endings that some beginning has.
pub fn fewest_states(words: [Text]) -> Size {
  var endings = Map<List<u8>, List<List<u8>>>()
  for word in words.sorted() {
    for cut in 0..=word.size {
      endings.get_or_insert(word.bytes[..cut], []).push(word.bytes[cut..])
    }
  }

  Set.of(endings.values()).size
}

expect fewest_states([]) == 0
expect fewest_states(["tap", "taps", "top", "tops"]) == 5
