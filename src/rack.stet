// The words that a rack of letters can spell, using each tile at most once.
import ./pattern { blank }
import ./search { Filter }

// `played` has the tile that stands for each letter of the word so far.
pub type Rack { left: Map<Char, Size>, played: List<Char> = [], tiles: ProofOnly<List<Char>> }
  // No tile is used twice, and none is lost when a letter is taken back.
  claim every tile: Char {
    @played.count_of(tile) + (@left.get(tile) else 0) == @tiles.count_of(tile)
  }

pub fn Rack.new(text: Str) -> Rack {
  claim result.tiles == text.char_list() and result.played.is_empty()

  tiles = text.char_list()
  var left = Map<Char, Size>()
  for at, tile in tiles {
    invariant every other: Char { (left.get(other) else 0) == tiles[..at].count_of(other) }

    left.get_or_insert(tile, 0) += 1
  }

  Rack { left, tiles: proof_only(tiles) }
}

// Plays this tile, if one is left.
fn Rack.play(edit self, tile: Char) -> Bool {
  edit count = @left.get(tile) else return false
  if count == 0 { return false }
  count -= 1
  @played.push(tile)
  true
}

pub Rack is Filter {
  // A blank can do whatever a letter's own tile can, so saving it for later never loses a word.
  fn push(edit self, letter: Char) -> Bool {
    claim @tiles == old @tiles
    claim result
      == [letter, blank].any(tile => (old @played).count_of(tile) < @tiles.count_of(tile))
    claim if result {
      @played == old @played + [letter] or @played == old @played + [blank]
    } else {
      @played == old @played
    }

    @play(letter) or @play(blank)
  }

  fn pop(edit self) {
    claim @played == (old @played)[..old @played.size - 1]
    claim @tiles == old @tiles

    tile = @played.pop() else panic("only a letter that was pushed is popped")
    @left.get_or_insert(tile, 0) += 1
  }

  fn is_satisfied(self) -> Bool { true }
}
