// Words as letters, and the bytes of UTF-8 that the graph spells them with.

// An `every` over this covers words of any length.
pub spec data Word { letters: List<Char> }

pub spec fn bytes_of(letter: Char) -> [u8] {
  claim 1 <= result.size <= 4 and result == utf8_of(Int(letter))

  "{letter}".bytes
}

pub spec fn spelling(letters: [Char]) -> [u8] { letters.flat_map(letter => bytes_of(letter)) }

// Returns the letter that these bytes start with, or none if they don't start with a whole one.
pub fn first_letter(bytes: [u8]) -> Char? {
  claim if result is some(letter) { bytes_of(letter).is_prefix_of(bytes) }
  claim every letter: Char {
    if bytes_of(letter).is_prefix_of(bytes) { result == letter }
  }

  (try bytes.decode_char(0)).0
}

pub fn drop_last_letter(edit word: Text, letters: ProofOnly<List<Char>>) {
  claim if letters.size > 0 and old word.bytes == spelling(letters) {
    word.bytes == spelling(letters[..letters.size - 1])
  }

  _ = word.pop()
}

pub proof fn a_text_has_one_spelling(word: Str, letters: [Char]) {
  claim (spelling(letters) == word.bytes) == (letters == word.char_list())

  spelling_is_utf8(letters)
  utf8_back(spelling(letters), word.bytes)
}

pub proof fn texts_differ_in_letters() {
  claim every a: Text {
    every b: Text { a == b or a.char_list() != b.char_list() }
  }

  prove every text: Text { spelling(text.char_list()) == text.bytes } by {
    a_text_has_one_spelling(text, text.char_list())
  }
}

proof fn spelling_is_utf8(letters: [Char]) {
  claim is_utf8(spelling(letters))
  claim utf8_chars(spelling(letters)) == letters.map(letter => Int(u32(letter)))

  if letters.last() is some(last) {
    front = letters[..letters.size - 1]
    spelling_is_utf8(front)
    utf8_push(spelling(front), Int(last))
  }
}
