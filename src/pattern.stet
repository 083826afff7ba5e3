// Filling in blanks: the words of a pattern's length that have its letters in their places.
import ./search { Filter }

pub const blank: Char = '?'

pub spec fn fills(letters: [Char], places: [Char]) -> Bool {
  letters.size == places.size and every i, place in places { place == '?' or place == letters[i] }
}

pub type Pattern {
  pub readonly places: List<Char>,
  filled: Size = 0,
  letters: ProofOnly<List<Char>> = proof_only([]),
}
  claim @filled <= @places.size and fills(@letters, @places[..@filled])

pub fn Pattern.new(text: Str) -> Pattern {
  claim result.places == text.char_list() and result.spelled().is_empty()

  Pattern { places: text.char_list() }
}

pub Pattern is Filter {
  spec fn wants(self, letters: [Char]) -> Bool { fills(letters, @places) }
  spec fn spelled(self) -> [Char] { @letters }

  fn push(edit self, letter: Char) -> Bool {
    place = @places.get(@filled) else return false
    if place != blank and place != letter { return false }
    @filled += 1
    @letters = proof_only(@letters + [letter])
    true
  }

  fn pop(edit self) {
    @filled -= 1
    @letters = proof_only(@letters[..@filled])
  }

  fn is_satisfied(self) -> Bool { @filled == @places.size }
}
