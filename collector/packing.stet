// Puts the large objects side by side at the bottom of the heap, and the small blocks at the top,
// so that all the free blocks are together between them. In a heap that's shrinking, the small
// blocks then come down too, and leave the top free.
//
// It works in place and takes no spare room, so it can't run out of any. It goes by the map of
// lines, and doesn't know where the references are. The trace that follows brings those up to date.

part proofs/packing

import ./lines { Run, block_lines, block_words, line_words }
import ./space { Block, Space, is_in_one_block, is_of_kind }

// Where a packing leaves the free blocks. On top, they're above the extent, and can be given up.
pub type Layout = free_in_middle | free_on_top

// The large objects from this old offset up to the next Shift went down by this many words.
data Shift { from: u32, by: u32 }

// Where everything went.
pub type Moves {
  homes: List<u32> = [],  // Where each block went. Large objects then slid down from there.
  first_small: Int = 0,   // The small blocks went here and above.
  lowered: Int = 0,       // They then came down by this many blocks.
  shifts: List<Shift> = [],
}
  claim are_in_order(@shifts)

// For a collection that doesn't follow a packing.
pub fn Moves.nothing() -> Moves {
  claim result.is_empty()

  Moves {}
}

pub inline fn Moves.is_empty(self) -> Bool { @homes.is_empty() }

// Returns where the live word that had this offset is now. Null stays null.
pub fn Moves.apply(self, at: u32) -> u32 {
  claim result == @applied(at)

  home = @homes.get(at / block_words) else return at
  if home >= @first_small { return u32(home - @lowered) * block_words + at % block_words }

  count = @shifts.partition_point(shift => shift.from <= at)
  if count == 0 { at } else { at - @shifts[count - 1].by }
}

// Whether the live word that has this offset now had another before.
pub fn Moves.has_brought(self, at: u32) -> Bool {
  block = at / block_words
  if block + @lowered >= @first_small { return @homes[block] != block + @lowered }
  @shifts.first() is some(first) and at >= first.from - first.by
}

// Packs a heap, straight after a collection. A trace has to follow, to mark the lines again.
pub fn pack(edit words: [u32], edit space: Space, layout: Layout) -> Moves {
  require space.blocks.size * block_words <= words.size
  claim result.carries(old words, old space, words, space)

  (homes, first_small) = raise_small_blocks(edit words, space.blocks)
  (shifts, end) = slide_large_objects(edit words, space, homes)
  (large, small) = (end.ceil_div(block_words), space.blocks.size - first_small)
  place = match layout {
    :free_in_middle => first_small
    :free_on_top => large
  }

  if place != first_small {
    words.copy_items(first_small * block_words, place * block_words, small * block_words)
  }

  space.lay_out(large, place, place + small)
  Moves { homes, first_small, lowered: first_small - place, shifts }
}

// Swaps whole blocks until the small ones are at the top, and the others are below them in their
// old order. Returns where each block went, and where the small ones begin.
fn raise_small_blocks(edit words: [u32], blocks: [Block]) -> (List<u32>, Int) {
  proved require blocks.size * block_words <= words.size
  claim are_raised(blocks, result.0, result.1, blocks.size)
  claim is_swapped(old words, words, result.0)

  var homes = List.filled_by(blocks.size, index => u32(index))
  var origins = copy homes, first_small = 0
  for index, block in blocks {
    invariant are_raised(blocks, homes, first_small, index) and are_inverses(homes, origins)

    // The blocks from `first_small` up to `index` are the small ones so far.
    if block.kind == :small { continue }

    if first_small < index {
      swap_blocks(edit words, first_small, index)
      homes.swap(origins[first_small], index)
      origins.swap(first_small, index)
    }

    first_small += 1
  }

  (homes, first_small)
}

fn swap_blocks(edit words: [u32], low: Int, high: Int) {
  claim are_exchanged(old words, words, low, high, block_words)

  for word in 0..block_words {
    words.swap(low * block_words + word, high * block_words + word)
  }
}

// Copies each run of used lines in the large blocks down to the end of the one before. Returns how
// far they went, and where the last one ends.
fn slide_large_objects(edit words: [u32], space: Space, homes: [u32]) -> (List<Shift>, Int) {
  // So no run is copied over one that's still to come.
  proved require keeps_order(space.blocks, homes), space.blocks.size * block_words <= words.size
  claim has_slid(
    old words,
    space,
    homes,
    words,
    result.0,
    space.blocks.size * block_words,
    result.1,
  )

  var shifts = List<Shift>(), end = 0
  for index, block in space.blocks {
    if block.kind != :large { continue }

    var line = index * block_lines
    last = line + block_lines
    while line < last {
      invariant has_slid(old words, space, homes, words, shifts, line * line_words, end)

      hole = space.find_hole(index, line, 1) else Run { first: last, end: last }
      (start, size) = (line * line_words, (hole.first - line) * line_words)
      if size > 0 {
        spec (earlier, earlier_shifts) = (words, shifts)
        words.copy_items(Int(homes[index]) * block_words + start % block_words, end, size)
        if start - end != latest(shifts) {
          shifts.push(Shift { from: u32(start), by: u32(start - end) })
        }

        proof slide_copies(
          old words,
          space,
          homes,
          earlier,
          earlier_shifts,
          words,
          shifts,
          start,
          end,
          size,
        )
        end += size
      }

      line = hole.end
    }
  }

  (shifts, end)
}

fn latest(shifts: [Shift]) -> u32 { shifts.last()?.by else 0 }

// Where the live word that had this offset is now.
pub spec fn Moves.place_of(self, word: Int) -> Int {
  if not 0 <= word < @homes.size * block_words { return word }
  if @homes[word / block_words] >= @first_small {
    swapped(@homes, word) - @lowered * block_words
  } else {
    slid(@shifts, word)
  }
}

// What a reference has to hold after the moves.
pub spec fn Moves.applied(self, at: u32) -> u32 {
  opaque

  claim not @is_empty() or result == at
  claim not 0 <= @place_of(at) <= u32.max_value() or result == @place_of(at)

  u32.of(@place_of(at)) else at
}

// Whether a word is one that packing has to keep.
pub spec fn is_carried(space: Space, word: Int) -> Bool {
  is_of_kind(space.blocks, word, :small) or is_large_word(space, word)
}

spec fn is_large_word(space: Space, word: Int) -> Bool {
  is_of_kind(space.blocks, word, :large) and lines.is_marked(space.used, word / line_words)
}

// Whether each of those words has gone to a place of its own, in a block of the same kind, and is
// still next to its neighbors. A small block's words are still in one block.
pub spec fn Moves.carries(self, was: [u32], before: Space, words: [u32], after: Space) -> Bool {
  size = before.blocks.size * block_words
  @homes.size == before.blocks.size
    and words.size == was.size
    and size <= was.size
    and (every word in 0..size {
      to = @place_of(word)
      not is_carried(before, word)
        or (0 <= to < size
          and words[to] == was[word]
          and is_of_kind(after.blocks, to, before.blocks[word / block_words].kind)
          and (is_large_word(before, word) or to % block_words == word % block_words))
    })
    and (every word in 0..size {
      not are_neighbors(before, word) or @place_of(word + 1) == @place_of(word) + 1
    })
    and every one in 0..size {
      every other in 0..one {
        not is_carried(before, one)
          or not is_carried(before, other)
          or @place_of(one) != @place_of(other)
      }
    }
}

// Whether this word and the next may be of one object.
pub spec fn are_neighbors(space: Space, word: Int) -> Bool {
  (is_large_word(space, word) and is_large_word(space, word + 1))
    or (is_of_kind(space.blocks, word, :small) and is_in_one_block(word, 2))
}
