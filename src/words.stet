// What counts as a word, where words come in.
import ./graph { Change }

pub table Problem | message: Str {
  empty           | "a word can't be empty"
  not_utf8        | "a word has to be UTF-8"
  control         | "a word can't have a control character, such as a tab"
  marked          | "a word can't start with a byte-order mark"
  no_sign         | "a change starts with + or -"
}

// A word is kept exactly as it's given. Without control characters it prints as one line.
// A file's reader would drop a byte-order mark from its start, and so take it for another word.
pub fn parse(bytes: [u8], allows_mark: Bool = false) -> Text {
  claim if succeeds { result.bytes == bytes and not bytes.is_empty() }

  word = bytes.utf8() else fail Problem.not_utf8
  if word.is_empty() { fail Problem.empty }
  if word.starts_with("\u{feff}") and not allows_mark { fail Problem.marked }
  for letter in word.chars {
    if Int(letter) is 0..=0x1f | 0x7f..=0x9f { fail Problem.control }
  }

  word
}

// Reads "+word", which adds the word, or "-word", which removes it.
pub fn parse_change(line: [u8]) -> Change {
  if line.first() is not (some('+') | some('-')) { fail Problem.no_sign }
  Change { word: parse(line[1..]), is_wanted: line[0] == '+' }
}

expect parse_change("+-ish") == Change { word: "-ish", is_wanted: true }
expect parse_change("-tap") == Change { word: "tap", is_wanted: false }
expect parse_change("tap") fails Problem.no_sign
expect parse_change("+") fails Problem.empty
expect parse("Crème brûlée 2") == "Crème brûlée 2"
expect parse("") fails Problem.empty
expect parse([0xc3]) fails Problem.not_utf8
expect parse("a\nb") fails Problem.control
expect parse([0xc2, 0x85]) fails Problem.control

test "only control characters are refused inside a word" {
  for code in 0..0x3000 {
    letter = Char.of(u32(code)) else panic("these are all characters")
    if code < 32 or 127 <= code < 160 {
      expect parse("a{letter}") fails Problem.control
    } else {
      expect parse("a{letter}") == "a{letter}"
    }
  }
}
