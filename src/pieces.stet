// Cuts descriptions at their spaces, so that Python only has to normalize each piece once.
import masks
import ./catalog { Catalog }
import ./dictionary { Dictionary, padding }

// Some descriptions in a row, each as the numbers of its pieces and then `end_of_listing`.
pub data Pieces { dictionary: Dictionary, numbers: List<u32> = [] }

pub const end_of_listing: u32 = 0
pub const empty_piece: u32 = 1

// This is the spelling of `end_of_listing`. It's never part of UTF-8.
const end_marker: u8 = 0xff

pub fn new_dictionary(expected: Size = 0) -> Dictionary {
  var dictionary = Dictionary.new(expected)
  _ = dictionary.number([end_marker])
  _ = dictionary.number([])
  dictionary
}

// This much text at a time stays in the processor's nearest cache.
const block_size = 2048

// Cuts the listings from `from` up to `to`. The pieces' ASCII letters are in lower case, and their
// quotes are still doubled.
pub fn cut(catalog: Catalog, from: Size, to: Size) -> Pieces {
  var pieces = Pieces { dictionary: new_dictionary(min(to - from, 1 << 17)) }, block = List<u8>()
  pieces.numbers.reserve(16 * (to - from))  // It's a guess, to save copying them as they grow.
  for listing in from..to {
    block.extend(catalog.description(listing))
    for byte in [' ', end_marker, ' '] { block.push(byte) }
    if block.size >= block_size or listing == to - 1 {
      block.grow_to(block.size.round_up(64) + padding, 0)
      pieces.add_block(edit block)
      block.clear()
    }
  }

  pieces
}

// Adds each piece that has a space after it.
simd fn Pieces.add_block(edit self, edit block: [u8]) {
  for edit byte in block { byte = byte.lower_ascii() }

  var starts: List<Size> = [0]
  starts.reserve(block.size / 4)
  for at in 0..block.size - padding by 64 {
    bytes = block[at..at + 64]
    var spaces = masks.bitmask_x64(lane => bytes[lane] == ' ')
    while spaces != 0 {
      starts.push(at + masks.first_set_bit(spaces) + 1)
      spaces = masks.clear_first_set_bit(spaces)
    }
  }

  @dictionary.number_parts(block, starts, edit @numbers)
}

// What a piece can do to its neighbors. The normalizer joins a number to the unit after it, even
// across pieces that have no words, as in "500 - ml".
pub data Edges {
  may_follow_number: Bool = false,  // It may be or begin with a unit, or lie between the two.
  may_end_in_number: Bool = false,
  has_words: Bool = true,
}

// Makes one piece of each run that the normalizer may join, and leaves `empty_piece` in the rest of
// its places.
pub fn Pieces.join_runs(edit self, edges: [Edges]) {
  var at: Size = 1, run = List<u8>()
  while at < @numbers.size {
    if edges[@numbers[at - 1]].may_end_in_number & edges[@numbers[at]].may_follow_number {
      start = at - 1
      run.clear()
      run.extend(@dictionary.spellings.row(@numbers[start]))
      var is_open = true
      while is_open and edges[@numbers[at]].may_follow_number {
        piece = replace(edit @numbers[at], empty_piece)
        run.push(' ')
        run.extend(@dictionary.spellings.row(piece))
        is_open = edges[piece].may_end_in_number or not edges[piece].has_words
        at += 1
      }

      @numbers[start] = @dictionary.number(run)
    }

    at += 1
  }
}
