// A space of one small block, in which only these ranges of words are unused.
fn with_holes(holes: [(Int, Int)]) -> Space {
  var space = Space.new(1, 0, 1)
  _ = space.take_free_block(0)
  for word in 0..block_words {
    if not holes.any(((start, end)) => start <= word < end) { space.mark(word, 1) }
  }

  space
}

test "allocation bumps through a hole, and then goes on to the next" {
  var space = with_holes([(32, 64), (160, 192)])
  expect space.allocate(20) == 44 and space.allocate(12) == 32
  expect space.allocate(1) == 191
  expect space.allocate(32) is none
}

test "a longer object passes over a short hole, and leaves it for the short ones" {
  var space = with_holes([(0, 32), (200, 300)])
  expect space.allocate(80) == 220
  expect space.allocate(30) == 2
}

test "a hole that a short object skips is still used in the end" {
  var space = with_holes([(0, 8), (200, 260)])
  expect space.allocate(60) == 200 and space.allocate(60) is none
  expect space.allocate(8) == 0
}

test "large objects take whole lines, in blocks that have no small ones" {
  var space = Space.new(4, 0, 4)
  expect space.allocate(1) == 4 * block_words - 1
  expect space.allocate(513) == 0 and space.allocate(2999) == 516 and space.allocate(2628) == 3516
  expect space.blocks.map(block => block.kind) == [:large, :large, :large, :small]
  expect space.allocate(513) is none
}

test "a large object doesn't take a hole in a small block, however long" {
  var space = with_holes([(0, 2000)])
  expect space.allocate(513) is none and space.allocate(512) == 2000 - 512
}

test "a large object goes back to a gap that a larger one passed over" {
  var space = Space.new(4, 0, 4)
  expect space.allocate(4 * block_words) == 0
  space.begin_collection([])
  space.mark_across_blocks(1024, 1024)
  space.sweep()
  expect space.allocate(3 * block_words) == block_words and space.allocate(1024) == 0
}

test "a gap runs through small blocks, and into the large ones at its ends" {
  var space = Space.new(4, 0, 4)
  _ = space.allocate(4 * block_words)
  space.begin_collection([])
  space.mark_across_blocks(600, 1000)
  space.mark_across_blocks(3 * block_words + 400, block_words - 400)
  space.sweep()
  _ = space.allocate(1)
  gap = 3 * block_words + 400 - 1600
  expect space.find_gap(600) == 0 and space.find_gap(601) == 1600
  expect space.find_gap(gap) == 1600 and space.find_gap(gap + 1) is none
}

test "the room that's used is all that large and small objects take" {
  var space = Space.new(5, 1, 5)
  _ = space.allocate(4 * block_words)
  space.begin_collection([])
  space.mark_across_blocks(600, 1000)
  space.mark_across_blocks(3 * block_words + 400, block_words - 400)
  space.sweep()
  expect space.large_words() == 1000 + block_words - 400
  expect space.used_words() == space.large_words()
  expect with_holes([(32, 64), (160, 192)]).used_words() == block_words - 64
}

test "allocation leaves the reserve free" {
  var space = Space.new(5, 2, 5)
  words = each(1, 500, 513, 2049, 3 * block_words)
  while space.allocate(words) is not none {}
  expect space.free_blocks == 2
  space = Space.new(5, 2, 5)
  expect space.allocate(3 * block_words + 1) is none
}

test "small blocks go up from the boundary and then down, and large ones stay below it" {
  var space = Space.new(5, 0, 3)
  expect space.allocate(3 * block_words + 1) is none and space.allocate(513) == 0
  expect space.extent == 1 and space.extent_after(1) == 4 and space.extent_after(3) == 5
  taken = List.filled_by(4, _ => space.take_free_block(0).at / block_words)
  expect taken == [3, 4, 2, 1] and space.extent == 5
}

type Words = Int where 1 <= it <= 2 * block_words

test "no word is handed out twice, or from a used line" (used: u64, sizes: List<Words>) {
  var space = Space.new(3, 0, 3)
  _ = space.take_free_block(used)
  var is_taken = List.filled_by(3 * block_words, word => {
    word >= 2 * block_words and ((used >> (word / line_words % 64)) & 1) == 1
  })

  for words in sizes {
    start = space.allocate(words) else continue
    expect words > max_small_words or start / block_words == (start + words - 1) / block_words
    expect not is_taken[start..start + words].has(true)
    is_taken[start..start + words].fill(true)
  }
}
