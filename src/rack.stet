// The words that a rack of letters can spell, using each tile at most once.
import ./letters { Word }
import ./pattern { blank }
import ./search { Filter }

// A rack spells a word if it has a blank for each letter that it's short of.
pub spec fn spells(letters: [Char], tiles: [Char]) -> Bool {
  blanks_needed(letters, tiles) <= tiles.count_of('?')
}

spec fn blanks_needed(letters: [Char], tiles: [Char]) -> Int {
  last = letters.last() else return 0
  is_short = last == '?' or letters.count_of(last) > tiles.count_of(last)
  blanks_needed(letters[..letters.size - 1], tiles) + Int(is_short)
}

// `played` has the tile that stands for each letter of the word so far.
pub type Rack {
  left: Map<Char, Size>,
  played: List<Char> = [],
  pub readonly exact_size: Size?,  // the number of tiles, if a word has to use them all
  pub readonly tiles: ProofOnly<List<Char>>,
  letters: ProofOnly<List<Char>> = proof_only([]),
}
  // No tile is used twice, and none is lost when a letter is taken back.
  claim every tile: Char {
    @played.count_of(tile) + (@left.get(tile) else 0) == @tiles.count_of(tile)
  }
  claim is_thrifty(@played, @letters, @tiles)

// Each letter has its own tile, or a blank if the rack had run out of those.
spec fn is_thrifty(played: [Char], letters: [Char], tiles: [Char]) -> Bool {
  claim if result {
    played.size == letters.size
      and played.count_of(blank) == blanks_needed(letters, tiles)
      and every tile: Char {
        tile == blank or played.count_of(tile) == min(letters.count_of(tile), tiles.count_of(tile))
      }
  }

  if played.size != letters.size { return false }
  letter = letters.last() else return true
  last = letters.size - 1
  prove played == played[..last] + [played[last]] and letters == letters[..last] + [letter]
  is_thrifty(played[..last], letters[..last], tiles)
    and played[last]
      == if letters.count_of(letter) > tiles.count_of(letter) { blank } else { letter }
}

pub fn Rack.new(text: Str, uses_all: Bool = false) -> Rack {
  claim result.tiles == text.char_list()
    and result.played.is_empty()
    and result.spelled().is_empty()
  claim result.exact_size == if uses_all { some(text.char_list().size) } else { none }

  tiles = text.char_list()
  var left = Map<Char, Size>()
  for at, tile in tiles {
    invariant every other: Char { (left.get(other) else 0) == tiles[..at].count_of(other) }

    left.get_or_insert(tile, 0) += 1
  }

  Rack { left, exact_size: if uses_all { tiles.size } else { none }, tiles: proof_only(tiles) }
}

// Takes this tile, if one is left.
fn take_tile(edit left: Map<Char, Size>, tile: Char) -> Char? {
  edit count = try left.get(tile)
  if count == 0 { return none }
  count -= 1
  tile
}

pub Rack is Filter {
  spec fn wants(self, letters: [Char]) -> Bool {
    spells(letters, @tiles) and (@exact_size is none or @exact_size == letters.size)
  }

  spec fn spelled(self) -> [Char] { @letters }

  // A blank can do whatever a letter's own tile can, so saving it for later never loses a word.
  fn push(edit self, letter: Char) -> Bool {
    claim @tiles == old @tiles
    claim result
      == [letter, blank].any(tile => (old @played).count_of(tile) < @tiles.count_of(tile))
    claim if result {
      @played == old @played + [letter] or @played == old @played + [blank]
    } else {
      @played == old @played
    }

    spec longer = @letters + [letter]
    prove longer[..@letters.size] == @letters
    prove every word: Word {
      if longer.is_prefix_of(word.letters) {
        blanks_needed(longer, @tiles) <= blanks_needed(word.letters, @tiles)
      }
    } by {
      longer_words_need_no_fewer(longer, word.letters, @tiles)
    }

    tile = take_tile(edit @left, letter) else take_tile(edit @left, blank) else return false
    @played.push(tile)
    @letters = proof_only(longer)
    true
  }

  fn pop(edit self) {
    claim @played == (old @played)[..old @played.size - 1]
    claim @tiles == old @tiles

    tile = @played.pop() else panic("only a letter that was pushed is popped")
    @left.get_or_insert(tile, 0) += 1
    @letters = proof_only(@letters[..@played.size])
  }

  fn is_satisfied(self) -> Bool { @exact_size is none or @exact_size == @played.size }
}

proof fn longer_words_need_no_fewer(beginning: [Char], letters: [Char], tiles: [Char]) {
  require beginning.is_prefix_of(letters)
  claim blanks_needed(beginning, tiles) <= blanks_needed(letters, tiles)

  if beginning.size < letters.size {
    longer_words_need_no_fewer(beginning, letters[..letters.size - 1], tiles)
  }
}
