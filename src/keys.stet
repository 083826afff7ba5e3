// A text's key is what a hunt reads of it: its letters, without case, accents or punctuation.

// Returns what a letter becomes in a key, or none if it's dropped.
pub fn fold(letter: Char) -> Char? {
  match letter {
    'a'..='z' | '0'..='9' => letter
    'A'..='Z' => letter.lower_ascii()
    '\u{0}'..='\u{7f}' | '¡' | '¿' | '\u{a0}' => none
    '\u{300}'..='\u{36f}' => none    // separate accents
    '\u{2010}'..='\u{2027}' => none  // dashes, curly quotes and the like
    'À'..='Å' | 'à'..='å' => 'a'
    'Ç' | 'ç' => 'c'
    'È'..='Ë' | 'è'..='ë' => 'e'
    'Ì'..='Ï' | 'ì'..='ï' => 'i'
    'Ñ' | 'ñ' => 'n'
    'Ò'..='Ö' | 'Ø' | 'ò'..='ö' | 'ø' => 'o'
    'Ù'..='Ü' | 'ù'..='ü' => 'u'
    'Ý' | 'Ÿ' | 'ý' | 'ÿ' => 'y'
    else => letter
  }
}

pub spec fn key_of(letters: [Char]) -> [Char] { letters.filter_map(letter => fold(letter)) }

pub fn key(text: Str) -> Text {
  claim result.char_list() == key_of(text.char_list())

  Text.from_chars(text.char_list().filter_map(letter => fold(letter)))
}

pub proof fn keys_join(front: [Char], back: [Char]) {
  claim key_of(front + back) == key_of(front) + key_of(back)
}

pub proof fn a_beginning_begins_the_key(beginning: [Char], letters: [Char]) {
  require beginning.is_prefix_of(letters)
  claim key_of(beginning).is_prefix_of(key_of(letters))

  prove letters == beginning + letters[beginning.size..]

  keys_join(beginning, letters[beginning.size..])
}
