// How a heap and its array grow and shrink. collector/sizing.stet says when, and how far.

part of markregion

const mapped_words = lists.mapped_bytes / word_bytes
const huge_page_words = (2 << 20) / word_bytes

fn array_size(blocks: Int) -> Int { front_margin + blocks * block_words + back_margin }

// How many words of address space the array gets at the present size. A small heap gets no more
// than it needs, since it could otherwise be given a whole huge page.
fn Heap.reservation(self) -> Int {
  words = array_size(@space.blocks.size)
  is_exact = @sizing.least == @sizing.limit or words < huge_page_words
  if is_exact { words } else { max(words, mapped_words) }
}

fn Heap.fill_to(edit self, blocks: Int) {
  require blocks <= max_blocks
  claim @is_intact(old self)
  claim @words.size == max(old @words.size, array_size(blocks))

  @words.grow_to(array_size(blocks), 0)
}

// Adds free blocks at the top, which moves nothing.
fn Heap.grow(edit self, block_count: Size) {
  claim @is_intact(old self)

  @resize_space(block_count, @space.boundary)
  @words.reserve_exact(@reservation() - @words.size)
  @stats.growths += 1
}

// Moves the small objects together, straight after a collection. Returns whether the heap could
// then shrink to this many blocks.
fn Heap.compact_into(edit self, block_count: Size) -> Bool {
  claim @only_collects(old self)

  if @space.live_words() > room.words_when_empty(block_count) { return false }

  @compact_fully()
  while @squeeze(block_count) {}

  room.blocks_once_shrunk(@space, block_count) >= 0
}

// Moves everything to the bottom and gives up the top, straight after a collection. Compaction has
// to leave few enough blocks for the new size, as it does for one of twice the need.
fn Heap.shrink(edit self, block_count: Size) {
  claim @is_intact(old self)
  claim @epoch > old @epoch and @space.blocks.size == block_count

  @compact_fully()

  // The unused blocks go first, since packing would fill the array as far as the last of them.
  @resize_space(@space.extent, 0)
  @pack(:free_on_top)
  @resize_space(block_count, policy.shrunk_boundary(@space, block_count))
  if @words.size > array_size(block_count) { @replace_array() }
  @arguments.trim()
  @stats.shrinks += 1
}

// Changes the number of blocks, and forgets what was tallied at the old size.
fn Heap.resize_space(edit self, block_count: Size, boundary: Size) {
  claim @is_intact(old self)

  @space.resize(block_count, room.reserve(block_count), boundary)
  @waste = Waste.new()
  @sizing.lulls = 0
}

// Gives the array back to the system, since a list can't give back only its end. Just the blocks
// that are in use are copied, and the rest of the new array isn't filled until the old one has
// gone.
fn Heap.replace_array(edit self) {
  claim @is_intact(old self)

  var words = List<u32>()
  words.reserve_exact(@reservation())
  words.extend(@words[..array_size(@space.extent)])
  @words = words
}
