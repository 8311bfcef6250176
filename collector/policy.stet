// Decides which blocks a collection evacuates, and whether packing would make room. A bad choice
// costs time or room, but never an object.

import ./lines { block_words }
import ./objects { max_small_words }
import ./room { min_free }
import ./space { Block, Space }

// Evacuation only goes on to a new block when an object doesn't fit, so it puts at least this much
// in each. A block with more in it may gain nothing by being evacuated.
const dense_words = block_words - max_small_words

// A squeeze leaves a block alone unless at least this much of it is unused.
const loose_words = block_words / 64

pub data Plan {
  blocks: List<Int>,  // The blocks to empty. One that's free already stays free.
  keep_free: Int,     // Evacuation stops rather than leave fewer free blocks than this.
}

// Where the boundary starts. A heap of up to a few MiB has nothing to gain by leaving its top
// unused.
pub fn first_boundary(block_count: Size) -> Size { settle_boundary(256, block_count) }

// Where the boundary goes when a large object doesn't fit below it. It rises by half as much again,
// so that the small objects seldom have to be moved out of the way.
pub fn next_boundary(space: Space, words: Int) -> Int {
  settle_boundary((space.boundary + words.ceil_div(block_words)) * 3 / 2, space.blocks.size)
}

// Where the boundary starts again in a packed heap that shrinks to this many blocks.
pub fn shrunk_boundary(space: Space, block_count: Size) -> Size {
  large_blocks = space.large_words().ceil_div(block_words)
  max(first_boundary(block_count), settle_boundary(large_blocks * 3 / 2, block_count))
}

// Once large objects want over a quarter of the heap, they may have any of it.
fn settle_boundary(wanted: Size, block_count: Size) -> Size {
  if wanted > block_count / 4 { block_count } else { wanted }
}

// The plan for an ordinary collection. It goes by what the last one found, and the blocks' holes
// have been filled since. It allows for half of what filled them to be alive, since a block with
// even one stranded object isn't freed, but it may still run out of room.
pub fn guess(space: Space) -> Plan {
  // See `last_resort`.
  claim result.keep_free >= if result.blocks.size > 1 { min_free } else { min_free - 1 }

  keep_free = last_resort(space)
  destinations = space.free_blocks - keep_free
  blocks = sparsest(space.blocks, max(destinations, 1), live => (live + block_words) / 2)
  if destinations > 0 { return Plan { blocks, keep_free } }

  // One block's objects always fit in another, so the block that this borrows is paid back.
  Plan { blocks: blocks.first_items(1), keep_free: keep_free - 1 }
}

// The plan for a collection that directly follows another, when the counts are exact. It can't run
// out of room, and it frees at least as many blocks as it takes. Only the last block that it fills
// can be sparse, and that one is then left with a hole that any small object fits in.
pub fn compaction(space: Space) -> Plan {
  Plan { blocks: sparsest(space.blocks, space.free_blocks, live => live), keep_free: 0 }
}

// The plan that goes on where compaction stops, for a heap that's to shrink to this many blocks. It
// may take more blocks than it frees. There's none if it couldn't free any.
pub fn squeeze(space: Space, block_count: Size) -> Plan? {
  claim if result is some(plan) { plan.keep_free >= min_free }

  keep_free = last_resort(space)
  destinations = space.free_blocks - keep_free
  var blocks =
    sparsest(space.blocks, destinations, live => live, most_live: block_words - loose_words)

  // Three blocks' objects take four at worst, so a heap that fits already will still fit.
  spare = room.blocks_once_shrunk(space, block_count)
  if spare >= 0 { blocks.truncate(3 * spare) }

  unused = blocks.sum(index => block_words - space.blocks[index].live_words)
  if unused < block_words { none } else { Plan { blocks, keep_free } }
}

// Whether a squeeze that freed this many blocks did more than shuffle objects that divide a
// block badly.
pub fn has_paid(plan: Plan, freed: Int) -> Bool {
  freed * block_words > plan.blocks.size * loose_words
}

// The plan that joins free blocks up for large objects. It moves the lowest small blocks, however
// full, to free ones that are higher.
pub fn lift(space: Space) -> Plan {
  claim result.keep_free >= min_free

  keep_free = last_resort(space)
  free_above = space.blocks[space.boundary..].count(block => block.kind == :free)
  var blocks = List<Int>(), free_below = space.boundary
  for index, block in space.blocks[..space.boundary] {
    if block.kind != :small { continue }

    if blocks.size >= free_above {
      free_below =
        space.blocks[..free_below].find_last_where(other => other.kind == :free) else break
    }

    if free_below < index or blocks.size >= space.free_blocks - keep_free { break }
    blocks.push(index)
  }

  Plan { blocks, keep_free }
}

// The plan that empties a gap between large objects, for one of this size. Unlike `lift`, it moves
// small objects down too, into the gaps that are too narrow. There's none if it couldn't help.
pub fn clearing(space: Space, words: Int) -> Plan? {
  claim if result is some(plan) { plan.keep_free >= min_free }

  start = try space.find_gap(words)
  var blocks = List<Int>()
  for index in start / block_words..(start + words).ceil_div(block_words) {
    if space.blocks[index].kind != :large { blocks.push(index) }
  }

  if blocks.size > space.free_blocks - space.reserve { return none }
  Plan { blocks, keep_free: last_resort(space) }
}

// After a collection, whether packing would leave room for an object of this size.
pub fn fits_once_packed(space: Space, words: Int) -> Bool {
  room.words_once_packed(space) >= words_needed(words)
}

// How much room in a packed heap an object of this size has to have.
pub fn words_needed(words: Int) -> Int {
  if words > max_small_words { words } else { block_words }
}

// The arithmetic behind rule 4. Once compaction is done, a heap of 256 KiB or more has room for
// whatever leaves it half full, even counting the part of a block that its size was rounded down
// by.
pub proof fn half_always_fits(space: Space, words: Int) {
  spec small =
    space.blocks.sum(block => if block.kind == :small { Int(block.live_words) } else { 0 })

  require space.blocks.size >= 32, space.reserve == room.reserve(space.blocks.size)
  require sparse_count(space) <= 1
  require every block in space.blocks { block.kind != :small or block.live_words > 0 }

  // A large object's lines are less than 1% longer than it is.
  require 100 * space.large_words() <= 101 * (space.live_words() - small)
  require words > 0, 2 * (space.live_words() + words) <= (space.blocks.size + 1) * block_words

  claim fits_once_packed(space, words)

  prove dense_words * space.blocks.count(block => block.kind == :small)
    <= small + dense_words * sparse_count(space)
}

// Whether most of the free blocks are mixed in with small ones.
pub fn is_scattered(space: Space) -> Bool {
  lowest = space.lowest_small_block()
  2 * space.blocks[lowest..].count(block => block.kind == :free) > space.free_blocks
}

// Whether a collection has left most of the unused room where objects of this size can't get at it.
// The next one would then come too soon, and so would each one after that.
pub fn is_fragmented(space: Space, words: Int) -> Bool {
  2 * room.words_for(space, words) < room.words_once_compacted(space)
}

// The part of the reserve that a plan which may run out of room has to leave. With less, and a
// survivor in every line, a heap that's mostly garbage could never be compacted.
fn last_resort(space: Space) -> Int { max(space.reserve / 4, min_free) }

// Whether a block is worth evacuating. One that was taken since the last collection has no count,
// and is left alone.
fn is_sparse(block: Block, most_live: Int = dense_words) -> Bool {
  block.kind == :small and 0 < block.live_words <= most_live
}

pub fn sparse_count(space: Space) -> Int { space.blocks.count(block => is_sparse(block)) }

// Returns the emptiest small blocks, as many as are sure to fit in this many free ones if each
// holds the words that are expected from its count.
fn sparsest(
  blocks: [Block],
  free_blocks: Int,
  expected_words: fn(Int) -> Int,
  most_live: Int = dense_words,
) -> List<Int> {
  var sparse = List<Int>()
  for index, block in blocks {
    if is_sparse(block, most_live) { sparse.push(index) }
  }

  sparse.sort_by_int(index => Int(blocks[index].live_words))
  var words = 0
  for count, index in sparse {
    words += expected_words(blocks[index].live_words)
    if words > free_blocks * dense_words { return sparse[..count] }
  }

  sparse
}

// The most free blocks that evacuating this many blocks can take.
pub fn most_needed(blocks: Size) -> Size { (blocks * block_words).ceil_div(dense_words) }
