// A space just after a collection, with large objects in its first and fourth blocks. Its last
// block is small, and only has holes of 32 and 4 words. One live word there has a line to itself.
fn collected() -> Space {
  var space = Space.new(8, reserve(8), 8)
  _ = space.allocate(4 * block_words)
  _ = space.allocate(1)
  space.begin_collection([])
  space.mark_across_blocks(600, 1000)
  space.mark_across_blocks(3 * block_words + 400, block_words - 400)
  space.mark(7 * block_words + 32, 1)
  space.mark(7 * block_words + 40, block_words - 40)
  space.sweep()
  space
}

test "each measure counts the holes that it should, and none counts the reserve" {
  space = collected()
  (free, large_holes) = (3 * block_words, block_words - 1000 + 400)
  expect words_for(space, 4) == free + 36 and words_for(space, 5) == free + 32
  expect words_for(space, 33) == free and words_for(space, 513) == free
  expect words_once_compacted(space) == free + 39
  expect words_once_packed(space) == free + large_holes
  expect words_in_free_lines(space) == free + large_holes + 36
  expect blocks_once_shrunk(space, 5) == 0 and blocks_once_shrunk(space, 4) == -1
}
