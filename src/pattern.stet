// Filling in blanks: the words of a pattern's length that have its letters in their places.
import ./search { Filter }

pub const blank: Char = '?'

pub type Pattern { places: List<Char>, filled: Size = 0 }

pub fn Pattern.new(text: Str) -> Pattern { Pattern { places: text.char_list() } }

pub Pattern is Filter {
  fn push(edit self, letter: Char) -> Bool {
    place = @places.get(@filled) else return false
    if place != blank and place != letter { return false }
    @filled += 1
    true
  }

  fn pop(edit self) { @filled -= 1 }

  fn is_satisfied(self) -> Bool { @filled == @places.size }
}
