// A text's key is what a hunt reads of it: its letters, without case, accents or punctuation.
import ./letters

// Returns what a letter becomes in a key, or none if it's dropped.
pub fn fold(letter: Char) -> Char? {
  match letter {
    'a'..='z' | '0'..='9' => letter
    'A'..='Z' => letter.lower_ascii()
    '\u{0}'..='\u{7f}' | '¡' | '¿' | '\u{a0}' => none
    '\u{300}'..='\u{36f}' => none    // separate accents
    '\u{2010}'..='\u{2027}' => none  // dashes, curly quotes and the like
    'À'..='Å' | 'à'..='å' => 'a'
    'Ç' | 'ç' => 'c'
    'È'..='Ë' | 'è'..='ë' => 'e'
    'Ì'..='Ï' | 'ì'..='ï' => 'i'
    'Ñ' | 'ñ' => 'n'
    'Ò'..='Ö' | 'Ø' | 'ò'..='ö' | 'ø' => 'o'
    'Ù'..='Ü' | 'ù'..='ü' => 'u'
    'Ý' | 'Ÿ' | 'ý' | 'ÿ' => 'y'
    else => letter
  }
}

pub spec fn key_of(letters: [Char]) -> [Char] { letters.filter_map(letter => fold(letter)) }

pub fn key(text: Str) -> Text {
  claim result.char_list() == key_of(text.char_list())

  Text.from_chars(text.char_list().filter_map(letter => fold(letter)))
}

pub spec fn has_key(word: Str, name: Str) -> Bool { key_of(word.char_list()) == name.char_list() }

// Each word is in its key's group as often as it was given, and is in no other.
pub spec fn are_grouped(words: [Text], groups: Map<Text, List<Text>>) -> Bool {
  (every word in words {
    any name, _ in groups { has_key(word, name) }
  })
    and every name, members in groups {
      every word: Text {
        members.count_of(word) == if has_key(word, name) { words.count_of(word) } else { 0 }
      }
    }
}

// The groups are in order of their first words, and each keeps its words' order.
pub fn group(words: [Text]) -> Map<Text, List<Text>> {
  claim are_grouped(words, result)

  proof letters.texts_differ_in_letters()
  var groups = Map<Text, List<Text>>()
  for at, word in words {
    invariant are_grouped(words[..at], groups)

    prove words[..at + 1] == words[..at] + [word]
    groups.get_or_insert(key(word), []).push(word)
  }

  groups
}

// Changing a letter's case, or putting in spaces or punctuation anywhere, never hides a word.
pub proof fn styling_keeps_the_key(front: [Char], letter: Char, back: [Char]) {
  claim key_of(front + [letter.lower_ascii()] + back) == key_of(front + [letter] + back)
  claim if letter is ' '..='/' | ':'..='@' | '['..='`' | '{'..='~' | '’' | '—' {
    key_of(front + [letter] + back) == key_of(front + back)
  }
}

// So a word is always found by typing its key.
pub proof fn a_key_is_its_own_key(letters: [Char]) {
  claim key_of(key_of(letters)) == key_of(letters)
}

pub proof fn a_beginning_begins_the_key(beginning: [Char], letters: [Char]) {
  require beginning.is_prefix_of(letters)
  claim key_of(beginning).is_prefix_of(key_of(letters))
}
