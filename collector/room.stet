// Measures the room that a heap has left. No measure counts the reserve. They differ in what may be
// moved to get at the room, and so in which holes count:
//
//                            Holes in small blocks       Holes in large blocks
//     words_for              Those that fit an object    No
//     words_once_compacted   Every word that isn't live  No
//     words_once_packed      No                          Yes
//     blocks_once_shrunk     No                          As far as they add up to whole blocks
//     words_in_free_lines    Whole lines                 Yes

import ./lines { block_lines, block_words, line_words }
import ./objects { max_small_words }
import ./space { Space }

// The fewest free blocks that compaction can always make progress with. Any two sparse blocks fit
// in two, and leave at most one sparse. With one, it could only move a block from place to place.
pub const min_free = 2

// About how many blocks `words_for` looks at.
const sampled_blocks = 512

// How many of a heap's blocks are kept free to evacuate into.
pub fn reserve(block_count: Size) -> Size { max(block_count / 32, min_free) }

pub fn usable_blocks(block_count: Size) -> Int { block_count - reserve(block_count) }

// The most room that a heap of this many blocks can have.
pub fn words_when_empty(block_count: Size) -> Int { usable_blocks(block_count) * block_words }

// About how much room objects of this size can use, if nothing is moved. A large heap has too many
// holes to count, so it's judged by a sample of its blocks. A hole that's counted is always there.
pub fn words_for(space: Space, words: Int) -> Int {
  var total = words_in_free_blocks(space)
  if words > max_small_words { return total }

  // The step is odd, so that it doesn't fall in with a pattern such as every other block.
  step = (space.extent / sampled_blocks) | 1
  for index in 0..space.extent by step {
    if space.blocks[index].kind != :small { continue }

    var from = index * block_lines
    while space.find_hole(index, from, words.ceil_div(line_words)) is some(hole) {
      total += (hole.end - hole.first) * line_words * step
      from = hole.end
    }
  }

  total
}

// After a collection, the room that there would be if the small objects were compacted.
pub fn words_once_compacted(space: Space) -> Int {
  var total = words_in_free_blocks(space)
  for block in space.blocks {
    if block.kind == :small { total += block_words - block.live_words }
  }

  total
}

// The room outside the small blocks, which packing would put in one piece.
pub fn words_once_packed(space: Space) -> Int {
  small_blocks = space.blocks.count(block => block.kind == :small)
  words_when_empty(space.blocks.size) - small_blocks * block_words - space.large_words()
}

// After a collection, how many blocks would be free if the heap were packed and shrunk to this
// many. It mustn't shrink so far that this is negative, or it might never be compacted again.
pub fn blocks_once_shrunk(space: Space, block_count: Size) -> Int {
  small_blocks = space.blocks.count(block => block.kind == :small)
  usable_blocks(block_count) - small_blocks - space.large_words().ceil_div(block_words)
}

// The room in all the lines that aren't in use, whether or not an object could get at it.
pub fn words_in_free_lines(space: Space) -> Int {
  words_when_empty(space.blocks.size) - space.used_words()
}

fn words_in_free_blocks(space: Space) -> Int { (space.free_blocks - space.reserve) * block_words }
