// A plain word list, written from the spec, for tests to compare the graph with.

// Few letters and short words, so that beginnings and endings are often shared. In UTF-8, é and è
// start alike, and é and ũ end alike.
pub table Letter | text: Str {
  a              | "a"
  b              | "b"
  e_acute        | "é"
  e_grave        | "è"
  u_tilde        | "ũ"
}

pub type Spelling = List<Letter> where 1 <= it.size <= 4

pub fn spell(letters: [Letter]) -> Text { letters.map(letter => letter.text).join("") }

// A pattern or a rack, in which none is a blank.
pub type Clue = List<Letter?> where 1 <= it.size <= 5

pub fn write_clue(clue: Clue) -> Text { clue.map(letter => letter?.text else "?").join("") }

pub fn fills(word: Str, pattern: Str) -> Bool {
  (letters, places) = (word.char_list(), pattern.char_list())
  if letters.size != places.size { return false }
  for i, place in places {
    if place != '?' and place != letters[i] { return false }
  }

  true
}

// A rack spells a word if it has a blank for each letter that it's short of.
pub fn spells(word: Str, rack: Str) -> Bool {
  (letters, tiles) = (word.char_list(), rack.char_list())
  short = Set.of(letters).keys().sum(letter => {
    max(letters.count(each => each == letter) - tiles.count(each => each == letter), 0)
  })

  short <= tiles.count(tile => tile == '?')
}

// Each letter takes one tile, so none is left over if there are as many letters as tiles.
pub fn spells_with_all(word: Str, rack: Str) -> Bool {
  spells(word, rack) and word.char_count() == rack.char_count()
}

const foldings: List<(Text, Char)> = [
  ("ÀÁÂÃÄÅàáâãäå", 'a'),
  ("Çç", 'c'),
  ("ÈÉÊËèéêë", 'e'),
  ("ÌÍÎÏìíîï", 'i'),
  ("Ññ", 'n'),
  ("ÒÓÔÕÖØòóôõöø", 'o'),
  ("ÙÚÛÜùúûü", 'u'),
  ("ÝŸýÿ", 'y'),
]

pub fn key_letter(letter: Char) -> Char? {
  code = Int(letter)
  if code < 128 {
    byte = u8(code)
    return if byte.is_letter() or byte.is_digit() { Char(byte.lower_ascii()) } else { none }
  }

  if code is 0xa1 | 0xbf | 0xa0 | 0x300..=0x36f | 0x2010..=0x2027 { return none }
  for (accented, plain) in foldings {
    for other in accented.chars {
      if other == letter { return plain }
    }
  }

  letter
}

pub fn key(text: Str) -> Text {
  Text.from_chars(text.char_list().filter_map(letter => key_letter(letter)))
}

// Few keys, each with many spellings. Letters of one, two and three bytes are dropped.
pub table Sign | text: Str {
  a            | "a"
  capital_a    | "A"
  a_grave      | "À"
  b            | "b"
  sharp_s      | "ß"
  space        | " "
  question     | "?"
  accent       | "\u{301}"
  dash         | "—"
}

pub type Phrase = List<Sign> where 1 <= it.size <= 4

pub fn write_phrase(phrase: Phrase) -> Text { phrase.map(sign => sign.text).join("") }

// The parts of a loose pattern, and which of a key's letters each takes.
pub table Piece | text: Str | letters: Str {
  run           | "*"       | "abß"
  blank         | "?"       | "abß"
  a             | "À"       | "a"
  b             | "-b"      | "b"
  a_or_sharp_s  | "[ßA]"    | "aß"
  not_a         | "[^á]"    | "bß"
}

pub type Pieces = List<Piece> where 1 <= it.size <= 5

// Tries every length for each run.
pub fn fills_loosely(key: [Char], pieces: [Piece]) -> Bool {
  piece = pieces.first() else return key.is_empty()
  for size in 0..=key.size {
    if (piece is :run or size == 1)
        and key[..size].all(letter => piece.letters.char_list().has(letter))
        and fills_loosely(key[size..], pieces[1..]) {
      return true
    }
  }

  false
}

// A minimal graph has one state for each different set of endings that some beginning has.
pub fn fewest_states(words: [Text]) -> Size {
  var endings = Map<List<u8>, List<List<u8>>>()
  for word in words.sorted() {
    for cut in 0..=word.size {
      endings.get_or_insert(word.bytes[..cut], []).push(word.bytes[cut..])
    }
  }

  Set.of(endings.values()).size
}

expect fewest_states([]) == 0
expect fewest_states(["tap", "taps", "top", "tops"]) == 5
