// Puts the large objects side by side at the bottom of the heap, and the small blocks at the top,
// so that all the free blocks are together between them.
//
// It works in place and takes no spare room, so it can't run out of any. It goes by the map of
// lines, and doesn't know where the references are. The trace that follows brings those up to date.

import ./lines { Run, block_lines, block_words, line_words }
import ./space { Block, Space }

// The large objects from this old offset up to the next Shift went down by this many words.
data Shift { from: u32, by: u32 }

// Where everything went.
pub type Moves {
  homes: List<u32> = [],  // Where each block went. Large objects then slid down from there.
  first_small: Int = 0,   // The small blocks went here and above.
  shifts: List<Shift> = [],
}
  claim are_in_order(@shifts)

// For a collection that doesn't follow a packing.
pub fn Moves.nothing() -> Moves {
  claim result.is_empty()

  Moves {}
}

pub inline fn Moves.is_empty(self) -> Bool { @homes.is_empty() }

// Returns where the live word that had this offset is now. Null stays null.
pub fn Moves.apply(self, at: u32) -> u32 {
  claim result == @applied(at)

  home = @homes.get(at / block_words) else return at
  if home >= @first_small { return home * block_words + at % block_words }

  count = @shifts.partition_point(shift => shift.from <= at)
  proof last_shift_counts(@shifts, at, count)
  if count == 0 { at } else { at - @shifts[count - 1].by }
}

// Whether the live word that has this offset now had another before.
pub fn Moves.has_brought(self, at: u32) -> Bool {
  block = at / block_words
  if block >= @first_small { return @homes[block] != block }
  @shifts.first() is some(first) and at >= first.from - first.by
}

// Packs a heap, straight after a collection. A trace has to follow, to mark the lines again.
pub fn pack(edit words: [u32], edit space: Space) -> Moves {
  (homes, first_small) = raise_small_blocks(edit words, space.blocks)
  var shifts = List<Shift>(), end = 0
  for index, block in space.blocks {
    if block.kind != :large { continue }

    var line = index * block_lines
    last = line + block_lines
    while line < last {
      hole = space.find_hole(index, line, 1) else Run { first: last, end: last }
      (start, size) = (line * line_words, (hole.first - line) * line_words)
      words.copy_items(Int(homes[index]) * block_words + start % block_words, end, size)
      if size > 0 and start - end != (shifts.last()?.by else 0) {
        shifts.push(Shift { from: u32(start), by: u32(start - end) })
      }

      end += size
      line = hole.end
    }
  }

  space.lay_out(end.ceil_div(block_words), first_small)
  Moves { homes, first_small, shifts }
}

// Swaps whole blocks until the small ones are at the top. The others keep their order, so a large
// object that crosses blocks stays in one piece. Returns where each block went, and where the small
// ones begin.
fn raise_small_blocks(edit words: [u32], blocks: [Block]) -> (List<u32>, Int) {
  var homes = List.filled_by(blocks.size, index => u32(index))
  var origins = copy homes, first_small = 0
  for index, block in blocks {
    if block.kind == :small { continue }

    if first_small < index {
      swap_blocks(edit words, first_small, index)
      homes.swap(origins[first_small], index)
      origins.swap(first_small, index)
    }

    first_small += 1
  }

  (homes, first_small)
}

fn swap_blocks(edit words: [u32], low: Int, high: Int) {
  for word in 0..block_words {
    words.swap(low * block_words + word, high * block_words + word)
  }
}

// Where the live word that had this offset is now.
pub spec fn Moves.place_of(self, word: Int) -> Int {
  if not 0 <= word < @homes.size * block_words { return word }
  if @homes[word / block_words] >= @first_small {
    swapped(@homes, word)
  } else {
    slid(@shifts, word)
  }
}

// What a reference has to hold after the moves.
pub spec fn Moves.applied(self, at: u32) -> u32 {
  opaque

  claim not @is_empty() or result == at
  claim not 0 <= @place_of(at) <= u32.max_value() or result == @place_of(at)

  u32.of(@place_of(at)) else at
}

spec fn swapped(homes: [u32], word: Int) -> Int {
  if not 0 <= word < homes.size * block_words { return word }
  homes[word / block_words] * block_words + word % block_words
}

spec fn slid(shifts: [Shift], word: Int) -> Int {
  last = shifts.last() else return word
  if last.from <= word { word - last.by } else { slid(shifts[..shifts.size - 1], word) }
}

spec fn are_in_order(shifts: [Shift]) -> Bool {
  every later in 0..shifts.size {
    every earlier in 0..later { shifts[earlier].from < shifts[later].from }
  }
}

proof fn last_shift_counts(shifts: [Shift], word: Int, count: Int) {
  require 0 <= count <= shifts.size
  require every index in 0..shifts.size { (shifts[index].from <= word) == (index < count) }
  claim slid(shifts, word) == if count == 0 { word } else { word - shifts[count - 1].by }

  if count < shifts.size { last_shift_counts(shifts[..shifts.size - 1], word, count) }
}
